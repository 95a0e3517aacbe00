// Which screen is showing, and the way back from there to the ride.
import ./countdown
import ./grips
import ./journey
import ./keeping
import ./rules/nave { KeptRose }
import ./song

pub type Screen = bus | terminus | nave | opened(KeptRose)

pub fn Screen.has_rose(self) -> Bool { self is :terminus | :opened(_) }

// The ride is one place, whose screen changes as it arrives.
pub type Place = ride | nave | rose(KeptRose)

// `picked` is the version that the visitor has picked there.
pub data Visit { place: Place, picked: Size? = none }

// A visit that Back returns to, and the id of the button by which it was left.
data Step { visit: Visit, button: Text }

pub var here = Visit { place: :ride }
var steps = List<Step>()

pub live screen: Screen = match @here.place {
  :ride => if journey.has_arrived { :terminus } else { :bus }
  :nave => :nave
  :rose(rose) => :opened(rose)
}

pub live picked = @here.picked
pub live depth = @steps.size

pub fn pick(version: Size) {
  @here.picked = version
  song.start_over()
  countdown.stay()
}

pub fn go_to_nave(button: Str) {
  keeping.read_again()
  go_to(Visit { place: :nave }, button)
}

pub fn go_to_rose(rose: KeptRose, picked: Size, button: Str) {
  go_to(Visit { place: :rose(rose), picked }, button)
}

fn go_to(take next: Visit, button: Str) {
  claim if @steps.size > old @steps.size {
    every seat in journey.ride.cabin.seats { seat.mood is not :listening(_, _) }
  }

  if not journey.can_leave { return }
  journey.look_away()
  grips.release_all()
  countdown.stay()
  @steps.push(Step { visit: @here, button })
  @here = next
  song.start_over()
}

pub fn go_back() {
  step = @steps.pop() else return
  @here = step.visit
  song.start_over()
  Window.focus(step.button)
}

pub fn reset() {
  @here = Visit { place: :ride }
  @steps.clear()
}
