import widgets/dialog
import widgets/floating { Placement }
import widgets/tooltips { Tooltips }
import ./journey
import ./keeping
import ./keys
import ./nave { Nave }
import ./picture { Picture }
import ./rules/ride { Ride }
import ./second_press
import ./sill { Sill }
import ./sound
import ./speaker { Speaker, WebAudio }
import ./terminus { Terminus }

with Speaker = WebAudio {}

// A Ride's claims can't stop a handler from replacing the whole ride, and its family tree with it.
claim never uses Ride.new except [journey.first_ride, Ride.next, Ride.take_on]

claim never uses Ride.advance except [journey.advance]

claim never uses journey.advance except [picture.animate]

claim never uses Speaker.play except [sound.play]

// A rose is removed only once the visitor has confirmed it, and nothing else writes to storage.
claim before keeping.remove(_) { dialog.confirm returned true }

claim never uses Storage.set except [
  keeping.keep,
  keeping.remove,
  keeping.set_pinned,
  keeping.erase_lost_pins,
]

view Page() {
  <main
    class="dark"
    class.arrived={journey.is_at_rose}
    class.in-nave={journey.is_in_nave}
    on.mount={keys.listen_for_mute()}
    on.pointerdown={second_press.notice(event)}
    on.pointerup={sound.wake()}
    on.keyup={
      sound.wake()
      keys.release(event)
    }
    on.keydown={keys.press(event)}
  >
    <h1 class="sr-only">"The Jingle Takes the Bus"</h1>
    <Picture/>
    if journey.is_in_nave {
      <Nave/>
    } else if journey.is_at_rose {
      <Terminus key={journey.steps_away}/>
    } else {
      <Sill/>
    }
    <Tooltips placement={Placement { side: :top, align: :center }} popup_class="tip"/>
  </main>
}
