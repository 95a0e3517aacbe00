// The panel beside the ride's own rose.
import browser
import icons { Icon }
import ./countdown { Countdown }
import ./journey
import ./nave { RosesButton }
import ./rose_panel { Header, SaveButton, TakeOnButton, Versions }
import ./second_press
import ./sound { SoundButton }

pub view Terminus() {
  <section
    class="terminus"
    aria-label="The terminus"
    tabindex="-1"
    autofocus
    on.mount={
      await rose_panel.open_at_top(element)
      countdown.stay_unless_in_view()
    }
  >
    <Header><h2>"All change"</h2></Header>
    <Countdown/>
    <Versions/>
    <div class="buttons"><RideAgainButton/><SaveButton/><SoundButton/></div>
    <div class="buttons"><TakeOnButton class="grows"/><RosesButton/></div>
  </section>
}

view RideAgainButton() {
  <button
    class="primary"
    aria-disabled={not journey.has_shown_rose}
    on.click={
      second_press.drop_after(event)
      journey.ride_again()
    }
  >
    <Icon name={icons.bus}/>"Ride again"
  </button>
}
