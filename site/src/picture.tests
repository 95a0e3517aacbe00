// What's painted on a listener, and when they catch the tune, if their light is interrupted.
import test_tabs { BrowserTab, TestColor, css, wait }
import ./visitor { board, notes, on_bus, point_at_bus, story }

with test_tabs

const frame = 50ms
const stop_hint = "Four get off, and four fresh pairs of ears get on."

// With the sun held here, the first singer's patch rests on somebody who stays aboard at a stop.
table Aim | width: Int | height: Int | sun_x: F64 | face_x: F64 | listener: Str {
  below   | 1280       | 800         | 450.0      | 450.0       | "Derek"
  aslant  | 390        | 800         | 320.0      | 650.0       | "Bridget"
}

// The colors where a listener's arc is drawn, and where their eyes open wide.
data Look { arc: TestColor, eyelid: TestColor }

fn look(tab: BrowserTab, aim: Aim) -> Look {
  Look { arc: on_bus(tab, aim.face_x, 482.0), eyelid: on_bus(tab, aim.face_x + 13.0, 546.5) }
}

fn has_caught(tab: BrowserTab, aim: Aim) -> Bool {
  tab.name_of(css("canvas")).contains(aim.listener)
}

// Holds the patch on the listener for 0.7 seconds. Also returns how they looked before it came.
fn start_listening(aim: Aim) -> (BrowserTab, Look) {
  tab = board()
  tab.resize(aim.width, aim.height, pixel_ratio: if aim == :aslant { 2.0 } else { 1.0 })
  wait(500ms)
  tab.set_frame_rate(20)
  wait(250ms)
  quiet = look(tab, aim)
  point_at_bus(tab, aim.sun_x, 58.0)
  tab.pointer_down()
  while look(tab, aim).arc.r < 240 { wait(frame) }
  wait(700ms)
  expect look(tab, aim).arc != quiet.arc and look(tab, aim).eyelid != quiet.eyelid
  expect not has_caught(tab, aim)
  (tab, quiet)
}

// Rings the bell, and returns in the frame in which the light comes back.
fn sit_through_stop(tab: BrowserTab, aim: Aim, quiet: Look) {
  tab.press("b")
  wait(frame)
  expect tab.is_visible(stop_hint)
  while tab.is_visible(stop_hint) {
    expect look(tab, aim) == quiet
    wait(frame)
  }
}

fn expect_only_the_original_in_rose(tab: BrowserTab) {
  tab.set_frame_rate(4)
  wait(2500ms)
  expect tab.name_of(css("canvas")) == "A rose window of 1 version of the jingle."
}

test "a listener looks quiet through a stop, and takes a fresh second after it" {
  set_time_limit(2m)
  aim = each(Aim.below, Aim.aslant)
  (tab, quiet) = start_listening(aim)
  sit_through_stop(tab, aim, quiet)
  wait(800ms)
  expect not has_caught(tab, aim)
  wait(400ms)
  expect has_caught(tab, aim) and story(tab).starts_with("{aim.listener} caught it from Nadia")
}

test "half a second of light after a stop passes nothing on" {
  set_time_limit(2m)
  (tab, quiet) = start_listening(:below)
  sit_through_stop(tab, :below, quiet)
  wait(500ms)
  point_at_bus(tab, 234.0, 58.0)
  wait(1s)
  tab.pointer_up()
  tab.click("Skip to the terminus")
  expect_only_the_original_in_rose(tab)
}

test "a listener looks quiet as the bus fades, and isn't in the rose" {
  set_time_limit(2m)
  (tab, quiet) = start_listening(:below)
  tab.press_in("Start the ride", "enter")
  tab.press_in("Skip to the terminus", "enter")
  for _ in 0..4 {
    wait(frame)

    // The fade only darkens him, where an arc or the white of an eye would be brighter.
    fading = look(tab, :below)
    expect fading.arc.g <= max(quiet.arc.g, 15) and fading.eyelid.g <= quiet.eyelid.g
  }

  expect_only_the_original_in_rose(tab)
}

test "changing the opening starts a listener's second afresh" {
  set_time_limit(2m)
  (tab, _) = start_listening(:below)
  tab.pointer_up()
  tab.click("Pane 1, Sleep: pink")
  wait(800ms)
  expect not has_caught(tab, :below) and notes(tab) == "do sol la mi fa sol re do"
  wait(400ms)
  expect has_caught(tab, :below)
  expect notes(tab) == "do sol la mi fa sol re re"
}
