// Double presses, whose second half lands on the screen that the first has brought up.
import test_tabs { BoundingBox, BrowserTab, becomes_true, css, open_blank_tab, wait }
import ./paint/coachwork
import ./painted { bus_pixel }
import ./rules/plan { Plan }
import ./rules/point { Point }
import ./rules/ride { first_singer }
import ./visitor {
  board, board_bus, notes, open_rose, panes, pause_between_presses, story, take_short_ride,
}

with test_tabs

const slider = "Swing the sun"

type Pointer = mouse | finger

// A touch screen has taller controls, which changes what's under a button.
fn board_with(pointer: Pointer) -> BrowserTab {
  if pointer == :mouse { return board() }
  tab = open_blank_tab()
  tab.add_touch_screen()
  tab.resize(390, 800)
  tab.visit("/")
  tab.set_frame_rate(4)
  wait(500ms)
  tab
}

fn middle(box: BoundingBox) -> Point { Point(box.x + box.width / 2.0, box.y + box.height / 2.0) }
fn middle_of(tab: BrowserTab, target: Str) -> Point { middle(tab.bounding_box(target)) }

// Presses a spot of the window, whatever is there.
fn press_at(tab: BrowserTab, pointer: Pointer, spot: Point, held_for: Duration = 0ms) {
  if pointer == :finger {
    tab.finger_down(css("html"), spot.x, spot.y)
  } else {
    tab.point_at(css("html"), spot.x, spot.y)
    tab.pointer_down()
  }

  if held_for > 0ms { wait(held_for) }
  if pointer == :finger { tab.finger_up() } else { tab.pointer_up() }
}

fn press_twice(tab: BrowserTab, pointer: Pointer, spot: Point, gap: Duration) {
  press_at(tab, pointer, spot)
  wait(gap)
  press_at(tab, pointer, spot)
}

fn is_waiting_at_depot(tab: BrowserTab) -> Bool {
  tab.is_visible("Start the ride") and tab.value(slider) == "30"
}

test "a double click takes a version on, and disturbs nothing at the depot" {
  set_time_limit(3m)
  tab = board_bus(each(:long, :tall))
  take_short_ride(tab)
  if each(false, true) {
    tab.click("Roses")
    open_rose(tab, 1)
  }

  heirs = panes(tab)
  tab.double_click("Take this one on")
  wait(2s)
  expect story(tab).ends_with(" brought it from Rose 1.") and panes(tab) == heirs
  expect tab.is_visible("Start the ride") and tab.value("Swing the sun") == "30"
}

test "leaving in a hurry loses no save, and a double click doesn't skip the depot" {
  set_time_limit(2m)
  tab = board()
  tab.click("Start the ride")
  tab.click("Skip to the terminus")
  wait(2500ms)
  tab.click("Save the rose")
  expect tab.is_disabled("Ride again")
  expect becomes_true(5s, () => tab.is_enabled("Ride again"))
  tab.double_click("Ride again")
  expect becomes_true(10s, () => tab.downloads().size == 1)
  expect tab.is_visible("Start the ride")
}

test "a double tap on Take this one on leaves the bus waiting at the depot" {
  set_time_limit(3m)
  tab = board_with(:finger)
  take_short_ride(tab)
  if each(false, true) {
    tab.click("Roses")
    open_rose(tab, 1)
    pause_between_presses()
  }

  press_twice(tab, :finger, middle_of(tab, "Take this one on"), each(120ms, 250ms))
  wait(4s)
  expect is_waiting_at_depot(tab) and story(tab).ends_with(" brought it from Rose 1.")
}

test "a double click on Ride again leaves the bus waiting, and a later press works" {
  set_time_limit(3m)
  tab = board()
  take_short_ride(tab)
  press_twice(tab, :mouse, each(Point(1067.0, 718.0), middle_of(tab, "Ride again")), 120ms)
  wait(4s)
  expect is_waiting_at_depot(tab)
  box = tab.bounding_box(slider)
  take_short_ride(tab)
  tab.click("Ride again")
  wait(500ms)
  press_at(tab, :mouse, Point(box.x + 8.0 + 0.39 * (box.width - 16.0), box.y + box.height / 2.0))
  expect tab.value(slider) == "39"
}

// Every control at the depot, and on the picture the sky, the first singer's halo and the bell.
fn spots_at_depot(tab: BrowserTab, pointer: Pointer) -> List<Point> {
  plan = if pointer == :mouse { Plan.long } else { :tall }
  halo = plan.face(first_singer).plus(Point(56.0, 14.0))
  picture = tab.bounding_box(css("canvas"))
  tab.bounding_boxes(css("button, input")).map(middle)
    + [Point(800.0, 40.0), halo, coachwork.vestibule(plan, 0)].map(spot => bus_pixel(picture, spot))
}

fn depot(tab: BrowserTab) -> List<Text> {
  [story(tab), notes(tab), tab.value(slider), tab.attribute("Sound", "aria-pressed") else ""]
    + tab.texts(css(".controls button"))
}

test "for 300 milliseconds after either button, no press does anything at the depot" {
  set_time_limit(5m)
  pointer = each(Pointer.mouse, Pointer.finger)
  tab = board_with(pointer)
  spots = spots_at_depot(tab, pointer)
  for button in ["Ride again", "Take this one on"] {
    take_short_ride(tab)
    press_at(tab, pointer, middle_of(tab, button))
    before = depot(tab)
    wait(300ms)
    for spot in spots {
      press_at(tab, pointer, spot)
      expect depot(tab) == before
    }

    // What counts is when a press begins.
    press_at(
      tab,
      pointer,
      middle_of(tab, if pointer == :mouse { "Shuffle" } else { slider }),
      held_for: 200ms,
    )
    expect depot(tab) == before
    press_at(tab, pointer, middle_of(tab, css(".pane:first-child")))
    expect notes(tab) != before[1]
  }
}

test "a double press on the nave's Back leaves the depot alone, and a press elsewhere counts" {
  set_time_limit(2m)
  pointer = each(Pointer.mouse, Pointer.finger)
  tab = board_with(pointer)
  tab.click("Roses")
  pause_between_presses()
  press_twice(tab, pointer, middle_of(tab, "Back"), 120ms)
  expect is_waiting_at_depot(tab)
  press_at(tab, pointer, middle_of(tab, "Start the ride"))
  expect tab.is_visible("Ring the bell")
}

test "a second press on the slider doesn't hold the sun, even if it's let go somewhere else" {
  set_time_limit(2m)
  tab = board()
  take_short_ride(tab)
  press_at(tab, :mouse, Point(1067.0, 718.0))
  tab.pointer_down()
  tab.point_at(css("html"), 1067.0, 400.0)
  tab.pointer_up()
  tab.press_in("Start the ride", "enter")
  wait(1s)
  expect tab.value(slider) == "24"
}
