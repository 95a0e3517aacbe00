// The panel beside the rose, at the terminus or when a kept one is opened.
import browser
import icons { Icon }
import extra/tree_view
import ./countdown { Countdown }
import ./journey
import ./narration
import ./nave { BackButton, RosesButton }
import ./paint/layer
import ./panes { Panes }
import ./rules/lineage { Lineage }
import ./second_press
import ./sound { SoundButton }

pub view Terminus() {
  live title = journey.opened.map(rose => "Rose {rose.number}")

  <section
    class="terminus"
    aria-label={@title else "The terminus"}
    tabindex="-1"
    autofocus
    on.mount={await open_at_top(element)}
  >
    <header>
      <div class="buttons">
        <h2>{@title else "All change"}</h2> if journey.is_away { <BackButton/> }
      </div>
      <p class="hint">{narration.tally(journey.lineage)}</p>
    </header>
    if not journey.is_away { <Countdown/> }
    <Panes/>
    <Caption/>
    <FamilyTree/>
    <p class="hint">"Press a face to hear its version."</p>
    <div class="buttons">
      if not journey.is_away {
        <button
          class="primary"
          aria-disabled={not journey.has_shown_rose}
          on.click={
            second_press.drop_after(event)
            journey.ride_again()
          }
        >
          <Icon name={icons.bus}/>"Ride again"
        </button>
      }
      <button class.grows={journey.is_away} on.click={await save_picture()}>
        <Icon name={icons.download}/>"Save the rose"
      </button>
      <SoundButton/>
    </div>
    <div class="buttons">
      if journey.kept_rose is not none {
        <button
          class={if journey.is_away { "primary" } else { "grows" }}
          aria-disabled={not journey.can_leave}
          on.click={
            second_press.drop_after(event)
            journey.take_on()
          }
        >
          <Icon name={icons.music}/>"Take this one on"
        </button>
      }
      if not journey.is_away { <RosesButton/> }
    </div>
  </section>
}

// The tree scrolls to its selected row as it appears, and takes a short panel along with it.
fn open_at_top(panel: HTMLElement) {
  await next_draw()
  panel.scroll_top = 0
  if not journey.is_away { countdown.stay_unless_in_view() }
}

view Caption() {
  <p class="story" role="status">
    if journey.featured == 0 and journey.source is not none {
      <button
        id="source"
        class="link"
        aria-disabled={not journey.can_leave}
        on.click={journey.open_source()}
      >
        {journey.story}
      </button>
    } else {
      {journey.story}
    }
  </p>
}

view FamilyTree() {
  live items = [branch(journey.lineage, 0)]

  <div
    class="family"
    style.--generations="{journey.lineage.most_hops() + 1}"
    on.pointerdown={countdown.stay()}
    on.wheel={countdown.stay()}
    on.keydown={countdown.stay()}
  >
    <tree_view.Tree
      items={@items}
      label="Who caught it from whom"
      selected="{journey.featured}"
      selects_branches={true}
      on.select={if Size.of(value.to_int() else return) is some(number) { journey.choose(number) }}
    />
  </div>
}

fn branch(lineage: Lineage, number: Size) -> tree_view.Item {
  tree_view.Item {
    id: "{number}",
    label: lineage.versions[number].singer.name,
    detail: narration.slip(lineage, number),
    children: lineage.children(number).map(child => branch(lineage, child)),
    starts_open: true,
  }
}

fn save_picture() {
  countdown.stay()
  await until journey.is_away or journey.has_shown_rose
  canvas = document.element("canvas#picture")
  pen = canvas.get_context("2d") else return

  // After the browser has restarted its graphics, the rose has to be painted again first.
  wanted = copy journey.lineage
  while layer.is_wiped(pen) {
    _ = await Window.next_frame()
    if not journey.is_at_rose or journey.lineage != wanted { return }
  }

  picture = await canvas.blob("image/png") else return
  Files.download(File([picture], "jingle-rose.png"))
}
