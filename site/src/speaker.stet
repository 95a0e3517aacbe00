// Where the page's sounds come out. It's a port, so that a test can listen.
import browser

pub type Wave = sine | triangle

// `swell` is how many seconds it takes to reach its loudness.
pub data Tone { hertz: F64, wave: Wave, loudness: F64, swell: F64, seconds: F64 }

pub port Speaker {
  // Asks the browser to allow sound, which it may refuse.
  wake()
  is_awake() -> Bool
  play(tone: Tone)

  // Cuts short every tone that's still sounding.
  hush()
}

var audio: AudioContext? = none

// Every tone since the last hush goes through this.
var outlet: GainNode? = none

pub data WebAudio {}

pub WebAudio is Speaker {
  fn wake(self) {
    if speaker.audio is none and window.supports("AudioContext") { speaker.audio = AudioContext() }
    resume()
  }

  fn is_awake(self) -> Bool { speaker.audio?.state == :running }

  fn play(self, tone: Tone) {
    context = speaker.audio else return
    now = context.current_time
    oscillator = OscillatorNode(context, frequency: tone.hertz, type: oscillator_type(tone.wave))
    volume = GainNode(context)
    volume.gain.set_value_at_time(0.0, now)
    volume.gain.linear_ramp_to_value_at_time(tone.loudness, now + tone.swell)
    volume.gain.exponential_ramp_to_value_at_time(0.0005, now + tone.seconds)
    oscillator.connect(volume)
    volume.connect(open_outlet(context))
    oscillator.start(now)
    oscillator.stop(now + tone.seconds)
  }

  fn hush(self) {
    fading = speaker.outlet else return
    speaker.outlet = none

    // Stopping dead would click.
    fading.gain.set_target_at_time(0.0, fading.context.current_time, 0.015)
  }
}

fn open_outlet(context: AudioContext) -> GainNode {
  if @outlet is some(outlet) { return outlet }
  opened = GainNode(context)
  opened.connect(context.destination)
  @outlet = opened
  opened
}

// While the browser refuses, it doesn't answer at all.
action resume() {
  restart if running

  context = @audio else return
  if context.state != :running { await context.resume() }
}

table oscillator_type(wave: Wave) -> OscillatorType {
  :sine     => :sine
  :triangle => :triangle
}
