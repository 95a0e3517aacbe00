// Holding the sun still against the corners.
import test_tabs { BrowserTab, becomes_true, css, wait }
import ./painted { on_bus }
import ./rules/plan { Plan }
import ./visitor { board, board_bus, ride_again }

with test_tabs

const slider = "Swing the sun"

// The sun's brow is pale gold, and the sky is blue. The slider can't be asked, since its thumb
// stays under the pointer whatever the sun does.
fn is_sun_overhead(tab: BrowserTab) -> Bool {
  brow = on_bus(tab, 802.0, 34.0)
  brow.r > 230 and brow.g > 200 and brow.b < 170
}

test "the sun doesn't drift away from a slider that's held still" {
  set_time_limit(2m)
  tab = board()
  tab.click("Start the ride")
  tab.hover(slider)
  tab.pointer_down()
  wait(1s)
  expect is_sun_overhead(tab)
}

test "a held sun ignores the corner, and an interrupted touch lets it go" {
  set_time_limit(2m)
  tab = board()
  tab.click("Start the ride")
  tab.finger_down(css("canvas"), 640.0, 40.0)
  wait(1s)
  expect tab.value("Swing the sun") == "50"
  tab.cancel_touch()
  wait(1s)
  expect tab.value("Swing the sun") == "44"
}

type Hand = finger(Int) | finger_on_slider | mouse_on_slider | key

fn grab(tab: BrowserTab, hand: Hand) {
  middle = tab.bounding_box(slider).width / 2.0
  match hand {
    :finger(number) => tab.finger_down(css("canvas"), 640.0, 40.0 * F64(number), finger: number)
    :finger_on_slider => tab.finger_down(slider, middle, 8.0)
    :mouse_on_slider => {
      tab.hover(slider)
      tab.pointer_down()

      // A drag often strays off the slider before it ends.
      tab.point_at(slider, middle, -200.0)
    }
    :key => tab.key_down("h")
  }
}

fn let_go(tab: BrowserTab, hand: Hand) {
  match hand {
    :finger(number) => tab.finger_up(finger: number)
    :finger_on_slider => tab.finger_up()
    :mouse_on_slider => tab.pointer_up()
    :key => tab.key_up("h")
  }
}

// The first corner lasts for six of these waits.
fn stays_overhead(tab: BrowserTab) -> Bool {
  wait(500ms)
  is_sun_overhead(tab)
}

test "however the sun is held, it stays still until the last hand lets go" {
  set_time_limit(2m)
  hands: List<Hand> = each(
    [:finger_on_slider],
    [:finger(1), :finger(2)],
    [:key, :finger(1)],
    [:mouse_on_slider, :key],
  )
  tab = board()
  tab.click("Start the ride")
  tab.type(slider, "50")
  for hand in hands { grab(tab, hand) }
  for hand in reverse hands {
    expect stays_overhead(tab)
    let_go(tab, hand)
  }

  expect not stays_overhead(tab)
}

test "a key that's let go in another tab doesn't hold the sun for good" {
  set_time_limit(2m)
  tab = board()
  tab.click("Start the ride")
  tab.type(slider, "50")
  grab(tab, :key)
  expect stays_overhead(tab)
  tab.hide()
  tab.show()
  expect not stays_overhead(tab)
}

fn notch(tab: BrowserTab) -> Int {
  tab.value(slider).to_int() else panic("a slider has a number")
}

test "a slider that's let go at the terminus leaves the next ride's sun to the corners" {
  set_time_limit(5m)
  (plan, hand) = each((Plan.long, Hand.mouse_on_slider), (Plan.tall, Hand.finger_on_slider))
  tab = board_bus(plan)
  tab.click("Start the ride")
  wait(70s)
  grab(tab, hand)
  expect becomes_true(5s, () => tab.is_visible("All change"))
  let_go(tab, hand)
  wait(5s)
  ride_again(tab)
  tab.click("Start the ride")
  expect becomes_true(5s, () => notch(tab) < 15)
  expect becomes_true(7s, () => notch(tab) > 40)
}

// Where the sun can be let go once the ride is over, in order.
type Screen = arrival | terminus | nave | next_depot

// It's done by keyboard, since the pointer may be in use.
fn go_on_to(tab: BrowserTab, screen: Screen) {
  match screen {
    :arrival => tab.press_in("Skip to the terminus", "enter")
    :terminus => wait(7s)
    :nave => tab.press_in("Roses", "enter")
    :next_depot => {
      if tab.is_visible("Back") { tab.press("escape") }
      tab.press_in("Ride again", "enter")
    }
  }
}

fn do_corners_swing_sun(tab: BrowserTab) -> Bool {
  tab.press_in("Start the ride", "enter")
  becomes_true(2s, () => notch(tab) < 25)
}

test "however the sun was held, and wherever it's let go, the next ride's corners swing it" {
  set_time_limit(5m)
  hands: List<Hand> = each([:finger_on_slider, :finger(2)], [:mouse_on_slider, :key])
  last = Screen.all[each(0..Screen.all.size)]
  tab = board()
  tab.click("Start the ride")
  for hand in hands { grab(tab, hand) }
  for screen in Screen.all {
    // A visit to the nave lets go of everything, so the other cases leave it out.
    if screen != :nave or last == :nave { go_on_to(tab, screen) }
    if screen != last { continue }
    for hand in hands { let_go(tab, hand) }
  }

  expect do_corners_swing_sun(tab)
}

test "a hand that stays down holds the next ride's sun, unless its slider has gone" {
  set_time_limit(3m)
  hand = each(Hand.finger_on_slider, Hand.finger(1), Hand.key)
  tab = board()
  tab.click("Start the ride")
  grab(tab, hand)
  for screen in [Screen.arrival, :terminus, :next_depot] { go_on_to(tab, screen) }
  expect do_corners_swing_sun(tab) == (hand == :finger_on_slider)
}
