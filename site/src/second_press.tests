// A double press on a button that leads to the depot, whose second half lands there.
import test_tabs { BrowserTab, css, open_blank_tab, wait }
import ./rules/point { Point }
import ./visitor { board, open_rose, story, take_short_ride }

with test_tabs

const slider = "Swing the sun"

type Pointer = mouse | finger

// A touch screen has taller controls, which changes what's under a button.
fn board_with(pointer: Pointer) -> BrowserTab {
  if pointer == :mouse { return board() }
  tab = open_blank_tab()
  tab.add_touch_screen()
  tab.resize(390, 800)
  tab.visit("/")
  tab.set_frame_rate(4)
  wait(500ms)
  tab
}

fn middle_of(tab: BrowserTab, target: Str) -> Point {
  box = tab.bounding_box(target)
  Point(box.x + box.width / 2.0, box.y + box.height / 2.0)
}

// Presses a spot of the window, whatever is there.
fn press_at(tab: BrowserTab, pointer: Pointer, spot: Point) {
  match pointer {
    :mouse => {
      tab.point_at(css("html"), spot.x, spot.y)
      tab.pointer_down()
      tab.pointer_up()
    }
    :finger => {
      tab.finger_down(css("html"), spot.x, spot.y)
      tab.finger_up()
    }
  }
}

fn press_twice(tab: BrowserTab, pointer: Pointer, spot: Point, gap: Duration) {
  press_at(tab, pointer, spot)
  wait(gap)
  press_at(tab, pointer, spot)
}

fn is_waiting_at_depot(tab: BrowserTab) -> Bool {
  tab.is_visible("Start the ride") and tab.value(slider) == "30"
}

test "a double tap on Take this one on leaves the bus waiting at the depot" {
  set_time_limit(3m)
  tab = board_with(:finger)
  take_short_ride(tab)
  if each(false, true) {
    tab.click("Roses")
    open_rose(tab, 1)
    wait(500ms)
  }

  press_twice(tab, :finger, middle_of(tab, "Take this one on"), each(120ms, 250ms))
  wait(4s)
  expect is_waiting_at_depot(tab) and story(tab).ends_with(" brought it from Rose 1.")
}

test "a double click on Ride again leaves the bus waiting, and a later press works" {
  set_time_limit(3m)
  tab = board()
  take_short_ride(tab)
  press_twice(tab, :mouse, each(Point(1067.0, 718.0), middle_of(tab, "Ride again")), 120ms)
  wait(4s)
  expect is_waiting_at_depot(tab)
  box = tab.bounding_box(slider)
  take_short_ride(tab)
  tab.click("Ride again")
  wait(500ms)
  press_at(tab, :mouse, Point(box.x + 8.0 + 0.39 * (box.width - 16.0), box.y + box.height / 2.0))
  expect tab.value(slider) == "39"
}
