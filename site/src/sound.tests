// What the page sends to the speaker, and turning that off.
import test_tabs { BrowserTab, TestColor, becomes_true, css, wait }
import ./made_up { store_rose }
import ./painted { glass_of, halo_of }
import ./rules/tune { Glass }
import ./speaker { Speaker, Tone }
import ./visitor {
  board, open_rose, pause_between_presses, pick, point_at_bus, story, take_on, take_short_ride,
}

with test_tabs
with Speaker = SilentSpeaker {}

data SilentSpeaker {}

SilentSpeaker is Speaker {
  fn wake(self) {}
  fn is_awake(self) -> Bool { true }
  fn play(self, _tone: Tone) {}
  fn hush(self) {}
}

// The scale of C major, as a tuner has it.
table pitch(glass: Glass) -> Int {
  :ruby      => 262
  :amber     => 294
  :gold      => 330
  :emerald   => 349
  :turquoise => 392
  :sapphire  => 440
  :violet    => 494
  :pink      => 523
}

// The pitches that are sung during these steps. The voice is the only brief triangle wave.
fn sung_during(steps: fn()) -> List<Int> {
  before = Speaker.play.calls.size
  steps()
  Speaker.play.calls[before..]
    .map(call => call.args.tone)
    .filter(tone => tone.wave == :triangle and tone.seconds < 2.0)
    .map(tone => tone.hertz.round().to_int_clamped())
}

fn lit_pane(tab: BrowserTab) -> Text? {
  if tab.count(css(".sung")) == 0 { none } else { tab.name_of(css(".sung")) }
}

// Chromium gives the color back as "rgb(1, 2, 3)".
fn lit_glass(tab: BrowserTab) -> Glass? {
  style = try tab.attribute(css(".sung .glass"), "style")
  channels = (try style.cut_text("rgb(").1).cut(')').0.split(',').list()
  [r, g, b] = channels.filter_map(channel => channel.trim().to_int()) else return none
  glass_of(TestColor { r, g, b })
}

// Listens to the next whole round. Each pane has to light up in turn, just as its note is sung.
fn expect_round(tab: BrowserTab, colors: [Glass]) {
  expect becomes_true(4s, () => lit_pane(tab) is none)
  for at, glass in colors {
    was = lit_pane(tab)
    var heard = List<Int>()
    while heard.is_empty() and lit_pane(tab) == was { heard = sung_during(() => wait(150ms)) }
    label = lit_pane(tab) else ""
    expect label.starts_with("Pane {at + 1},") and label.ends_with(": {glass.name}")
    expect lit_glass(tab) == glass and heard == [pitch(glass)]
  }

  expect sung_during(() => wait(1200ms)) == []
}

test "the notes that are sung are the panes in the row and the halo, round after round" {
  set_time_limit(2m)
  tab = board()
  for _ in 0..2 { expect_round(tab, halo_of(tab, 1)) }
  tab.click("Shuffle")
  wait(250ms)
  expect_round(tab, halo_of(tab, 1))
}

test "a pane that's raised is sung at once, all the way up the scale" {
  set_time_limit(2m)
  tab = board()
  for pitch_now in [294, 330, 349, 392, 440, 494, 523, 262] {
    expect sung_during(() => tab.press_in(css(".pane:last-child"), "up")) == [pitch_now]

    // The hum under the voice is an octave lower.
    under = Speaker.play.calls[Speaker.play.calls.size - 1].args.tone
    expect (2.0 * under.hertz).round() == F64(pitch_now)
  }
}

const original: List<Glass> = [
  :pink, :turquoise, :sapphire, :gold, :emerald, :turquoise, :amber, :ruby,
]

const pavels: List<Glass> = [
  :pink, :turquoise, :turquoise, :gold, :emerald, :turquoise, :amber, :ruby,
]

test "a catch chimes its new note, and its version is sung until another is picked" {
  set_time_limit(3m)
  tab = board()
  point_at_bus(tab, 58.0, 268.0)
  tab.pointer_down()
  expect becomes_true(2s, () => story(tab).starts_with("Pavel caught it"))

  // Only the chime is above the scale. It's turquoise, one and two octaves up.
  pitches = Speaker.play.calls.map(call => call.args.tone.hertz.round())
  expect pitches.filter(hertz => hertz > 523.0) == [784.0, 1568.0]

  // From here, the light falls on nobody.
  point_at_bus(tab, 58.0, 784.0)
  expect_round(tab, pavels)
  tab.pointer_up()
  tab.click("Skip to the terminus")
  wait(2s)
  expect_round(tab, pavels)
  tab.click(css("[aria-level='1']"))
  expect_round(tab, original)
  tab.press("down")
  tab.press("enter")
  expect_round(tab, pavels)
  tab.click("Ride again")
  expect_round(tab, original)
}

test "the nave is quiet, and an opened rose sings whoever is picked, with no chime" {
  set_time_limit(3m)
  tab = board()
  take_short_ride(tab)
  dereks = List
    .filled_by(8, at => tab.name_of(css(".pane:nth-child({at + 1})")))
    .filter_map(label => Glass.from_name(try label.cut_text(": ").1))
  expect dereks.size == 8 and dereks != original
  tab.reload()
  tab.click("Roses")
  before = Speaker.play.calls.size
  wait(4s)
  expect Speaker.play.calls.size == before
  open_rose(tab, 1)
  expect_round(tab, dereks)
  pick(tab, "Nadia")
  expect_round(tab, original)
  expect Speaker.play.calls[before..].all(call => call.args.tone.hertz < 524.0)
}

test "nothing is played while the sound is off, not even the bell or the organ" {
  set_time_limit(2m)
  tab = board()
  tab.press("m")
  before = Speaker.play.calls.size
  tab.type("Swing the sun", "22")
  wait(2s)
  tab.press("b")
  tab.click("Skip to the terminus")
  wait(3s)
  expect Speaker.play.calls.size == before
  tab.press("m")
  expect not sung_during(() => wait(2s)).is_empty()
}

test "turning the sound off cuts short what's sounding, on the bus and at the terminus" {
  set_time_limit(2m)
  tab = board()
  tab.press("b")
  if each(false, true) {
    tab.click("Skip to the terminus")
    wait(3s)
  }

  expect Speaker.hush.calls.is_empty()
  each(tab.press("m"), tab.click("Sound"))
  expect Speaker.hush.calls.size == 1
}

fn is_sound_on(tab: BrowserTab) -> Bool { tab.attribute("Sound", "aria-pressed") == "true" }

test "only M alone turns the sound off, and it stays off until a reload" {
  set_time_limit(3m)
  tab = board()
  for key in ["shift+m", "ctrl+m", "alt+m"] {
    tab.press(key)
    expect is_sound_on(tab)
  }

  tab.press("m")
  expect not is_sound_on(tab)
  take_short_ride(tab)
  take_on(tab)
  expect not is_sound_on(tab)
  tab.reload()
  expect is_sound_on(tab)
}

// The row that's picked, and the one that the keys are on.
fn place_in_tree(tab: BrowserTab) -> List<Text> {
  current = tab.attribute(css("[role='tree']"), "aria-activedescendant") else ""
  tab.texts(css("[aria-selected='true']")) + tab.texts(css("[id='{current}']"))
}

// Opens a rose in which Nadia passed the tune to Mavis.
fn open_rose_with_mavis(tab: BrowserTab) {
  store_rose(tab, 1, names: ("Nadia", "Mavis"))
  tab.click("Roses")
  open_rose(tab, 1)
}

test "M turns the sound off and on in the family tree, and moves nothing there" {
  set_time_limit(2m)
  tab = board()
  each(take_short_ride(tab), open_rose_with_mavis(tab))
  pick(tab, "Nadia")
  for is_on in [false, true] {
    tab.press("m")
    expect is_sound_on(tab) == is_on and sung_during(() => wait(2s)).is_empty() != is_on
    expect place_in_tree(tab) == ["Nadia the original", "Nadia the original"]
    expect tab.is_focused(css("[role='tree']"))
  }
}

// Tabs past every control on the screen. At each, M silences the page once in two presses.
fn expect_mute_wherever_focused(tab: BrowserTab) {
  for _ in 0..=tab.count(css("button, input, [tabindex]")) {
    hushes = Speaker.hush.calls.size
    for _ in 0..2 {
      tab.press("m")
      expect Speaker.hush.calls.size == hushes + 1
    }

    tab.press("tab")
  }
}

test "M turns the sound off and on wherever the focus is, on any screen" {
  set_time_limit(5m)
  tab = board()
  expect_mute_wherever_focused(tab)
  take_short_ride(tab)
  tab.click("Stay")
  expect_mute_wherever_focused(tab)
  for button in ["Roses", "Remove Rose 1", "Keep it", css("#rose-1")] {
    tab.click(button)
    pause_between_presses()
    expect_mute_wherever_focused(tab)
  }
}

test "the speaker is woken by the first click or key, as a browser demands" {
  set_time_limit(2m)
  tab = board()
  expect Speaker.wake.calls.is_empty()
  each(tab.click("Shuffle"), tab.press("right"))
  expect Speaker.wake.calls.size == 1
}

// A browser doesn't take Shift, Escape or the end of an Alt-Tab as leave to make a sound. Whatever
// it's sent meanwhile, it plays all at once when it does start.
data WarySpeaker { wakings: Int = 0 }

WarySpeaker is Speaker {
  fn wake(edit self) { @wakings += 1 }
  fn is_awake(self) -> Bool { @wakings > 1 }
  fn play(self, _tone: Tone) {}
  fn hush(self) {}
}

test "notes don't pile up while the browser refuses to play them" with Speaker = WarySpeaker {} {
  set_time_limit(2m)
  tab = board()
  expect sung_during(() => {
    tab.press("escape")
    wait(8s)
  }) == []

  expect sung_during(() => tab.click("Pane 1, Sleep: pink")) == [262]
}
