// The panel beside the rose.
import icons { Icon }
import ./journey
import ./narration
import ./panes { Panes }

pub view Terminus() {
  <section class="terminus" aria-label="The terminus">
    <header>
      <h2>"All change"</h2>
      <p class="hint">{narration.tally(journey.lineage)}</p>
    </header>
    <Panes/>
    <p class="story" role="status">{journey.story}</p>
    <div class="buttons">
      <button class="primary" on.click={journey.ride_again()}>
        <Icon name={icons.bus}/>"Ride again"
      </button>
    </div>
  </section>
}
