// What a visitor does and reads, for the page tests.
import test_tabs { BrowserTab, becomes_true, css, open_tab, wait }
import ./painted { bus_pixel }
import ./rules/plan { Plan }
import ./rules/point { Point }

pub const nave_hint = "Press a rose to open it. The nave holds twelve, and a thirteenth pushes out the oldest that isn’t pinned."

pub const brought_hint =
  "Drag the sun until the colors rest on somebody. Pressing a pane starts a new tune."

pub const new_tune_hint =
  "Press the panes to set the tune. Then drag the sun until the colors rest on somebody."

// Opens the page at four frames a second, the fewest at which the ride keeps its full speed.
pub fn board() -> BrowserTab {
  tab = open_tab("/")
  tab.set_frame_rate(4)
  wait(500ms)
  tab
}

// The four-decker is seen on a phone.
pub fn board_bus(plan: Plan) -> BrowserTab {
  tab = board()
  if plan == :tall {
    tab.resize(390, 800, pixel_ratio: 2.0)
    wait(500ms)
  }

  tab
}

// Skips to the terminus, and lets the rose assemble.
pub fn skip_to_rose(tab: BrowserTab) {
  tab.click("Skip to the terminus")
  wait(7s)
}

// Skips to the rose as soon as one passenger has caught the tune.
pub fn take_short_ride(tab: BrowserTab) {
  tab.type("Swing the sun", if tab.bounding_box(css("main")).width < 500.0 { "46" } else { "39" })
  expect becomes_true(3s, () => tab.is_visible("Skip to the terminus"))
  skip_to_rose(tab)
}

// Passes the tune from Nadia to Pavel to Omar, and then from Nadia to Pearl.
pub fn pass_to_three() -> BrowserTab {
  tab = board()
  point_at_bus(tab, 58.0, 268.0)
  tab.pointer_down()
  wait(2750ms)
  point_at_bus(tab, 1546.0, 268.0)
  wait(4s)
  tab.pointer_up()
  tab
}

// A press that comes sooner after a change of screen is dropped, as the second half of a double
// press. second_press.tests is about that.
pub fn pause_between_presses() { wait(500ms) }

pub fn ride_again(tab: BrowserTab) {
  tab.click("Ride again")
  pause_between_presses()
}

pub fn take_on(tab: BrowserTab) {
  tab.click("Take this one on")
  pause_between_presses()
}

// Goes from the nave, by way of the depot, on a short ride and back to the nave.
pub fn make_rose(tab: BrowserTab) {
  tab.click("Back")
  if tab.is_visible("Ride again") { tab.click("Ride again") }
  take_short_ride(tab)
  tab.click("Roses")
}

// What the nave's plaques say.
pub fn plaques(tab: BrowserTab) -> List<Text> {
  if tab.count(css(".plaque")) == 0 { [] } else { tab.texts(css(".plaque")) }
}

pub fn numbers(tab: BrowserTab) -> List<Int> {
  plaques(tab).filter_map(plaque => plaque.split(' ').list()[1].to_int())
}

pub fn numbers_after_reload(tab: BrowserTab) -> List<Int> {
  tab.reload()
  tab.click("Roses")
  numbers(tab)
}

// The roses that have a candle. Just those offer Unpin, and the rest offer Pin.
pub fn pinned(tab: BrowserTab) -> List<Int> {
  lit = numbers(tab).filter(number => tab.is_visible(css("#rose-{number} .candle")))
  verbs = numbers(tab).map(number => Text(if lit.has(number) { "Unpin" } else { "Pin" }))
  expect tab.texts(css(".pin")) == verbs
  lit
}

pub fn notice(tab: BrowserTab) -> Text { tab.texts(css(".nave > .hint")).join(" ") }

// The roses' numbers from one down to another, as the nave shows them.
pub fn down(from: Int, to: Int) -> List<Int> { List.filled_by(from - to + 1, at => from - at) }

pub fn open_rose(tab: BrowserTab, number: Int) {
  tab.click(css(".plaque b", text: "Rose {number}"))
  wait(250ms)
}

pub fn pick(tab: BrowserTab, name: Str) { tab.click(css("[aria-level]", showing: name)) }

pub fn pick_original(tab: BrowserTab) { tab.click(css("[aria-level='1']")) }

pub fn remove_rose(tab: BrowserTab, number: Int) {
  tab.click("Remove Rose {number}")
  tab.click("Remove it")
}

pub fn point_at_bus(tab: BrowserTab, x: F64, y: F64) {
  pixel = bus_pixel(tab.bounding_box(css("canvas")), Point(x, y))
  tab.point_at(css("canvas"), pixel.x, pixel.y)
}

pub fn drag_sun_to(tab: BrowserTab, x: F64, y: F64) {
  point_at_bus(tab, 234.0, 58.0)
  tab.pointer_down()
  point_at_bus(tab, x, y)
  tab.pointer_up()
}

// Tabs forward to a control, as somebody with no pointer has to.
pub fn tab_to(tab: BrowserTab, target: Str) {
  for _ in 0..16 {
    if not tab.is_focused(target) { tab.press("tab") }
  }

  expect tab.is_focused(target)
}

pub fn enter(tab: BrowserTab, target: Str) {
  tab_to(tab, target)
  tab.press("enter")
}

pub fn notes(tab: BrowserTab) -> Text { tab.texts(css(".glass")).join(" ") }
pub fn words(tab: BrowserTab) -> Text { tab.texts(css(".word")).join(" ") }
pub fn story(tab: BrowserTab) -> Text { tab.texts(css(".story")).join(" ") }

pub fn tally(tab: BrowserTab) -> Text { tab.texts(css("header p")).join(" ") }

// Each pane's color and word.
pub fn panes(tab: BrowserTab) -> List<Text> {
  List.filled_by(8, at => tab.name_of(css(".pane:nth-child({at + 1})")))
}

// These are on both sides of each size at which the sill is rearranged.
const widths = [320, 412, 559, 560, 640, 641, 759, 760, 950, 951, 1101]
const heights = [240, 320, 400, 480, 481, 800]

pub fn in_every_window(tab: BrowserTab, check: fn(F64, F64)) {
  for width in widths {
    for height in heights {
      if width < 560 and height < 320 { continue }
      tab.resize(width, height)
      check(F64(width), F64(height))
    }
  }
}
