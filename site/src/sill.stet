// The controls under the bus.
import icons { Icon }
import ./grips
import ./journey
import ./narration
import ./nave { RosesButton }
import ./on_show
import ./panes { Panes }
import ./rules/sun { notch_count, steps_per_notch }
import ./second_press
import ./sound { SoundButton }

pub view Sill() {
  live hint = narration.hint(journey.ride)

  <section
    class="sill"
    aria-label="Controls"
    tabindex="-1"
    on.mount={second_press.guard_controls()}
  >
    <div class="narration">
      <p class="story" role="status">{on_show.story}</p>
      <p class="hint">{@hint}</p>
    </div>
    <Panes/>
    <div class="controls">
      <div class="buttons"><SunSlider/><SoundButton/></div>
      <div class="buttons" class.three={journey.stage == :depot}>
        if journey.stage == :depot {
          <button class="primary" on.click={journey.depart()}>
            <Icon name={icons.bus}/>"Start the ride"
          </button>
          <button on.click={journey.shuffle_panes()}><Icon name={icons.shuffle}/>"Shuffle"</button>
          <RosesButton/>
        } else {
          <button
            class="primary"
            data-tip="Change four passengers"
            data-tip-keys="B"
            aria-disabled={not journey.can_ring}
            on.click={journey.ring_bell()}
          >
            <Icon name={icons.bell}/>
            if journey.can_ring { "Ring the bell" } else { "Bus stopping" }
          </button>
          <button aria-label="Skip to the terminus" on.click={journey.finish()}>
            <Icon name={icons.skip_forward}/>"Skip"
          </button>
        }
      </div>
    </div>
  </section>
}

view SunSlider() {
  live notch = journey.ride.sun.goal / steps_per_notch

  <label class="sun">
    <Icon name={icons.sun}/>
    <input
      type="range"
      aria-label="Swing the sun"
      data-tip="Hold the sun still"
      data-tip-keys="H"
      min="0"
      max={notch_count}
      value={@notch}
      on.input={journey.aim_sun(value * steps_per_notch)}
      on.pointerdown={
        if event.button == 0 and not second_press.is_dropped(event) {
          grips.hold(:slider(event.id))
        }
      }
      on.pointerup={grips.release(:slider(event.id))}
      on.pointercancel={grips.release(:slider(event.id))}
    />
  </label>
}
