// The keyboard's shortcuts.
import widgets/shortcuts { Command, Listener }
import ./journey
import ./rules/sun { arch_steps }
import ./sound

const nudge = arch_steps / 100

type Shortcut = ring_bell | sun_back | sun_forward | hold_sun | mute | go_back

const always: List<Command<Shortcut>> = [
  Command { id: :mute, label: "Turn the sound on or off", keys: "m" },
]

const aboard: List<Command<Shortcut>> = [
  Command { id: :ring_bell, label: "Ring the bell", keys: "b" },
  Command { id: :sun_back, label: "Swing the sun back", keys: "left" },
  Command { id: :sun_forward, label: "Swing the sun forward", keys: "right" },
  Command { id: :hold_sun, label: "Hold the sun still", keys: "h" },
]

const away: List<Command<Shortcut>> = [Command { id: :go_back, label: "Go back", keys: "escape" }]

var listener = Listener()

live commands = if journey.is_away {
  away + always
} else if journey.is_at_terminus {
  always
} else {
  aboard + always
}

pub fn press(event: KeyEvent) {
  shortcut = @listener.press(event, @commands) else return
  event.prevent_default()
  match shortcut {
    :ring_bell => journey.ring_bell()
    :sun_back => journey.aim_sun(max(journey.ride.sun.goal - nudge, 0))
    :sun_forward => journey.aim_sun(min(journey.ride.sun.goal + nudge, arch_steps))
    :hold_sun => journey.hold_sun(:key(event.code))
    :mute => sound.toggle()
    :go_back => journey.go_back()
  }
}

pub fn release(event: KeyEvent) { journey.release_sun(:key(event.code)) }
