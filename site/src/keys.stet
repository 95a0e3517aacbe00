// The keyboard's shortcuts.
import browser
import widgets/shortcuts { Command, Listener }
import ./grips
import ./journey
import ./rules/sun { arch_steps, steps_per_notch }
import ./sound
import ./trail

type Shortcut = ring_bell | sun_back | sun_forward | hold_sun | go_back

const aboard: List<Command<Shortcut>> = [
  Command { id: :ring_bell, label: "Ring the bell", keys: "b" },
  Command { id: :sun_back, label: "Swing the sun back", keys: "left" },
  Command { id: :sun_forward, label: "Swing the sun forward", keys: "right" },
  Command { id: :hold_sun, label: "Hold the sun still", keys: "h" },
]

const away: List<Command<Shortcut>> = [Command { id: :go_back, label: "Go back", keys: "escape" }]

var listener = Listener()

live commands: List<Command<Shortcut>> = match trail.screen {
  :bus => aboard
  :terminus => []
  :nave | :opened(_) => away
}

pub fn press(event: KeyEvent) {
  shortcut = @listener.press(event, @commands) else return
  event.prevent_default()
  match shortcut {
    :ring_bell => journey.ring_bell()
    :sun_back => journey.aim_sun(max(journey.ride.sun.goal - steps_per_notch, 0))
    :sun_forward => journey.aim_sun(min(journey.ride.sun.goal + steps_per_notch, arch_steps))
    :hold_sun => grips.hold(:key(event.code))
    :go_back => trail.go_back()
  }
}

pub fn release(event: KeyEvent) { grips.release(:key(event.code)) }

// M is taken before it reaches whatever has the focus, since the family tree would look for a name
// that begins with it, and a dialog lets no key out.
pub fn listen_for_mute() {
  window.on_keydown(event => mute_if_asked(event), capture: true)
}

fn mute_if_asked(event: KeyboardEvent) {
  key = KeyEvent {
    key: event.key,
    code: event.code,
    shift: event.shift_key,
    ctrl: event.ctrl_key,
    alt: event.alt_key,
    meta: event.meta_key,
  }

  if shortcuts.keys_of(key) != "m" { return }
  event.prevent_default()
  event.stop_propagation()
  sound.toggle()
}
