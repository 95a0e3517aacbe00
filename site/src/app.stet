import widgets/dialog
import widgets/floating { Placement }
import widgets/tooltips { Tooltips }
import ./journey
import ./keeping
import ./keys
import ./nave { Nave }
import ./opened_rose { OpenedRose }
import ./picture { Picture }
import ./rules/ride { Ride }
import ./second_press
import ./sill { Sill }
import ./sound
import ./speaker { Speaker, WebAudio }
import ./terminus { Terminus }
import ./trail

with Speaker = WebAudio {}

// A Ride's claims can't stop a handler from replacing the whole ride, and its family tree with it.
claim never uses Ride.new except [journey.first_ride, Ride.next, Ride.take_on]

claim never uses Ride.advance except [journey.advance]

claim never uses journey.advance except [picture.animate]

claim never uses Speaker.play except [sound.play]

// A rose is removed by hand only once the visitor has confirmed it.
claim before keeping.remove(_) { dialog.confirm returned true }

// Only these write to storage. The last is reached by merely reading the nave, as pins give way.
claim never uses Storage.set except [
  keeping.keep,
  keeping.remove,
  keeping.set_pinned,
  keeping.erase_lost_pins,
]

view Page() {
  <main
    class="dark"
    class.arrived={trail.screen.has_rose()}
    class.in-nave={trail.screen == :nave}
    on.mount={keys.listen_for_mute()}
    on.pointerdown={second_press.notice(event)}
    on.pointerup={sound.wake()}
    on.keyup={
      sound.wake()
      keys.release(event)
    }
    on.keydown={keys.press(event)}
  >
    <h1 class="sr-only">"The Jingle Takes the Bus"</h1>
    <Picture/>
    match trail.screen {
      :bus => <Sill/>
      :terminus => <Terminus/>
      :nave => <Nave/>
      // A caption leads straight from one rose to another. The key gives that one a panel of its
      // own, which opens at its top and takes the focus.
      :opened(rose) => <OpenedRose number={rose.number} key={trail.depth}/>
    }
    <Tooltips placement={Placement { side: :top, align: :center }} popup_class="tip"/>
  </main>
}
