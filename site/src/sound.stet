// The humming, the chime of a catch, the bell, and the organ at the terminus.
import icons { Icon }
import ./journey
import ./on_show
import ./song
import ./speaker { Speaker, Tone, Wave }

const middle_c = 261.63

pub var is_on = true

live sung_glass = song.sung_pane.map(at => on_show.tune[at].glass)
live newest = journey.ride.cabin.lineage.newest()

// A browser allows sound only after a click or a key press, so each of those calls this.
pub fn wake() { Speaker.wake() }

pub fn toggle() {
  @is_on = not @is_on
  if not @is_on { Speaker.hush() }
}

pub view SoundButton() {
  <button
    class="icon"
    aria-label="Sound"
    data-tip="Sound"
    data-tip-keys="M"
    aria-pressed={@is_on}
    on.click={toggle()}
  >
    <Icon name={if @is_on { icons.volume_2 } else { icons.volume_x }}/>
  </button>
}

task hum {
  restart on song.sung_pane, @sung_glass

  glass = @sung_glass else return
  play(glass.semitones, :triangle, 0.11, swell: 0.03, seconds: 0.9)
  play(glass.semitones - 12, :sine, 0.07, swell: 0.05, seconds: 1.2)
}

task chime {
  restart on @newest

  version = journey.ride.cabin.lineage.versions[@newest]
  at = version.source?.pane else return
  for octaves in 1..=2 {
    play(version.tune[at].glass.semitones + 12 * octaves, :sine, 0.06)
  }
}

task ding_ding {
  restart on journey.bell_rung_ms

  if journey.bell_rung_ms is none { return }
  for _ in 0..2 {
    for semitones in [19, 31, 36] { play(semitones, :sine, 0.06) }
    await sleep(240ms)
  }
}

task organ {
  run while journey.stage == :terminus

  for semitones in [-24, -12, -5, 0, 4, 7, 12, 16] {
    play(semitones, :triangle, 0.06, swell: 0.8, seconds: 7.0)
    await sleep(400ms)
  }
}

fn play(semitones: Int, wave: Wave, loudness: F64, swell: F64 = 0.005, seconds: F64 = 1.8) {
  // A sleeping speaker would save its tones up, and then play them all at once.
  claim before Speaker.play(_) { last Speaker.is_awake() returned true }

  if not @is_on or not Speaker.is_awake() { return }
  hertz = middle_c * (F64(semitones) / 12.0).exp2()
  Speaker.play(Tone { hertz, wave, loudness, swell, seconds })
}
