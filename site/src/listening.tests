// What's painted on a listener, and when they catch the tune, if their light is interrupted.
import test_tabs { BrowserTab, css, wait }
import ./painted { on_bus }
import ./visitor { board, notes, point_at_bus, story }

with test_tabs

const frame = 50ms
const stop_hint = "Four get off, and four fresh pairs of ears get on."

// With the sun held here, the first singer's patch rests on somebody who stays aboard at a stop.
table Aim | width: Int | height: Int | sun_x: F64 | face_x: F64 | listener: Str {
  below   | 1280       | 800         | 450.0      | 450.0       | "Derek"
  aslant  | 390        | 800         | 320.0      | 650.0       | "Bridget"
}

data Look { has_arc: Bool, is_wide_eyed: Bool }

const quiet = Look { has_arc: false, is_wide_eyed: false }

// The arc is pale gold on a dark blue arch, and a wide eye is white where its lid would be.
fn look(tab: BrowserTab, aim: Aim) -> Look {
  arc = on_bus(tab, aim.face_x, 482.0)
  eyelid = on_bus(tab, aim.face_x + 13.0, 546.5)
  Look { has_arc: min(arc.r, arc.g) > 190, is_wide_eyed: min(eyelid.g, eyelid.b) > 190 }
}

fn has_caught(tab: BrowserTab, aim: Aim) -> Bool {
  tab.name_of(css("canvas")).contains(aim.listener)
}

// Holds the patch on the listener for 0.7 seconds.
fn start_listening(aim: Aim) -> BrowserTab {
  tab = board()
  tab.resize(aim.width, aim.height, pixel_ratio: if aim == :aslant { 2.0 } else { 1.0 })
  wait(500ms)
  tab.set_frame_rate(20)
  wait(250ms)
  expect look(tab, aim) == quiet
  point_at_bus(tab, aim.sun_x, 58.0)
  tab.pointer_down()
  while not look(tab, aim).has_arc { wait(frame) }
  wait(700ms)
  expect look(tab, aim) == Look { has_arc: true, is_wide_eyed: true }
  expect not has_caught(tab, aim)
  tab
}

// Rings the bell, and returns in the frame in which the light comes back.
fn sit_through_stop(tab: BrowserTab, aim: Aim) {
  tab.press("b")
  wait(frame)
  expect tab.is_visible(stop_hint)
  while tab.is_visible(stop_hint) {
    expect look(tab, aim) == quiet
    wait(frame)
  }
}

fn expect_only_the_original_in_rose(tab: BrowserTab) {
  tab.set_frame_rate(4)
  wait(2500ms)
  expect tab.name_of(css("canvas")) == "A rose window of 1 version of the jingle."
}

test "a listener looks quiet through a stop, and takes a fresh second after it" {
  set_time_limit(2m)
  aim = each(Aim.below, Aim.aslant)
  tab = start_listening(aim)
  sit_through_stop(tab, aim)
  wait(800ms)
  expect not has_caught(tab, aim)
  wait(400ms)
  expect has_caught(tab, aim) and story(tab).starts_with("{aim.listener} caught it from Nadia")
}

test "half a second of light after a stop passes nothing on" {
  set_time_limit(2m)
  tab = start_listening(:below)
  sit_through_stop(tab, :below)
  wait(500ms)
  point_at_bus(tab, 234.0, 58.0)
  wait(1s)
  tab.pointer_up()
  tab.click("Skip to the terminus")
  expect_only_the_original_in_rose(tab)
}

test "a listener looks quiet as the bus fades, and isn't in the rose" {
  set_time_limit(2m)
  tab = start_listening(:below)
  tab.press_in("Start the ride", "enter")
  tab.press_in("Skip to the terminus", "enter")
  for _ in 0..4 {
    wait(frame)
    expect look(tab, :below) == quiet
  }

  expect_only_the_original_in_rose(tab)
}

test "changing the opening starts a listener's second afresh" {
  set_time_limit(2m)
  tab = start_listening(:below)
  tab.pointer_up()
  tab.click("Pane 1, Sleep: pink")
  wait(800ms)
  expect not has_caught(tab, :below) and notes(tab) == "do sol la mi fa sol re do"
  wait(400ms)
  expect has_caught(tab, :below)
  expect notes(tab) == "do sol la mi fa sol re re"
}

test "a listener takes a fresh second when a hidden tab is shown again" {
  set_time_limit(2m)
  tab = start_listening(:below)
  tab.hide()
  wait(1m)
  tab.show()
  wait(800ms)
  expect not has_caught(tab, :below)
  wait(400ms)
  expect has_caught(tab, :below)
}

test "nobody catches the tune while the tab is hidden" {
  set_time_limit(2m)
  tab = board()
  tab.type("Swing the sun", "22")
  wait(250ms)
  tab.hide()
  wait(1m)
  tab.show()
  wait(999ms)
  expect story(tab) == "Nadia of the Milk is humming a mattress ad."
  wait(250ms)
  expect story(tab).starts_with("Pavel caught it")
}
