// Visiting the nave, and opening and removing its roses.
import test_tabs { BrowserTab, TestColor, becomes_true, css, role, wait }
import ./painted { glass_of, halo_of, original_in_rose, wheel }
import ./rules/point { Point, origin }
import ./rules/tune { advertisement }
import ./visitor {
  board, board_bus, numbers, open_rose, pick, plaques, remove_rose, ride_again, story,
  take_short_ride,
}

with test_tabs

test "the nave says how to make a rose, and keeps one only if somebody caught the tune" {
  set_time_limit(2m)
  tab = board()
  tab.click("Roses")
  expect plaques(tab) == [] and tab.has_text(css(".nave"), "To make one, rest the sun’s colors")
  tab.click("Back")
  tab.click("Start the ride")
  expect not tab.is_visible("Roses")
  tab.click("Skip to the terminus")
  wait(2500ms)
  expect tab.is_visible("Nobody caught the jingle. Dave will be disappointed.")
  expect tab.is_disabled("Roses")
  wait(4500ms)
  expect not tab.is_visible("Take this one on")
  tab.click("Roses")
  expect plaques(tab) == []
  tab.click("Back")
  tab.click("Ride again")
  take_short_ride(tab)
  expect tab.is_enabled("Take this one on")
  tab.click("Roses")
  expect plaques(tab) == ["Rose 1 2 versions"] and not tab.has_text(css(".nave"), "To make one")
  tab.reload()
  tab.click("Roses")
  expect plaques(tab) == ["Rose 1 2 versions"]
}

test "README.md's example leads to a first rose, on either bus" {
  set_time_limit(3m)
  tab = board_bus(each(:long, :tall))
  tab.click("Start the ride")
  expect becomes_true(10s, () => story(tab).contains(" caught it from "))
  tab.click("Skip to the terminus")
  expect becomes_true(7s, () => tab.is_visible("Roses") and tab.is_enabled("Roses"))
  tab.click("Roses")
  expect numbers(tab) == [1]
}

test "at the depot, the bus waits for a visitor who's in the nave, and the second starts afresh" {
  set_time_limit(2m)
  tab = board()
  tab.type("Swing the sun", "39")
  wait(750ms)
  tab.click("Roses")
  for key in ["b", "right", "h"] { tab.press(key) }
  wait(5s)
  each(tab.click("Back"), tab.press("escape"))
  expect tab.value("Swing the sun") == "39" and tab.is_focused("Roses")
  wait(999ms)
  expect tab.name_of(css("canvas")) == "A stained glass bus at The Depot. Humming: Nadia."
  wait(250ms)
  expect story(tab).starts_with("Derek caught it from Nadia")

  // A visit at the depot doesn't count as Stay.
  tab.click("Skip to the terminus")
  wait(2500ms)
  expect tab.is_visible(role(:timer))
}

test "at the terminus, opening the nave counts as Stay, and the rose is kept just once" {
  set_time_limit(3m)
  tab = board()
  take_short_ride(tab)
  tree = tab.texts(css("[aria-level]"))
  tab.click("Roses")
  wait(40s)
  tab.click("Back")
  expect tab.is_visible("The bus will wait.") and tab.is_focused("Roses")
  wait(31s)
  expect tab.texts(css("[aria-level]")) == tree
  tab.click("Roses")
  expect plaques(tab) == ["Rose 1 2 versions"]
}

test "a rose is removed only once that's confirmed, and Escape closes just the question" {
  set_time_limit(2m)
  tab = board()
  take_short_ride(tab)
  tab.click("Roses")
  tab.click("Remove Rose 1")
  each(tab.click("Keep it"), tab.press("escape"))
  expect plaques(tab) == ["Rose 1 2 versions"] and tab.is_focused("Remove Rose 1")
  remove_rose(tab, 1)
  expect plaques(tab) == []
  tab.press("escape")
  expect tab.is_visible("Ride again") and not tab.is_visible("Take this one on")
}

// Where a spot of a rose is in its small window, whose arch is 200 by 300.
fn on_window(tab: BrowserTab, place: Int, spot: Point) -> TestColor {
  canvas = css(".nave li:nth-child({place}) canvas")
  pixel =
    spot.times(84.0 / 556.0).plus(Point(100.0, 150.0)).times(tab.bounding_box(canvas).width / 200.0)
  tab.color_at(canvas, pixel.x, pixel.y)
}

test "each small window shows its own rose, on the first visit and the next" {
  set_time_limit(2m)
  tab = board()
  take_short_ride(tab)
  ride_again(tab)
  tab.click("Shuffle")
  shuffled = halo_of(tab, 1)
  take_short_ride(tab)
  for _ in 0..2 {
    tab.click("Roses")
    wait(1s)
    originals =
      [1, 2].map(place => wheel(origin, 60.0).map(it => glass_of(on_window(tab, place, it))))
    expect originals == [shuffled, advertisement.map(pane => pane.glass)]
      and originals[0] != originals[1]
    tab.click("Back")
  }
}

test "each rose opens as itself, and what's picked there isn't picked at the terminus" {
  set_time_limit(3m)
  tab = board()
  take_short_ride(tab)
  first_story = story(tab)
  ride_again(tab)
  tab.click("Shuffle")
  shuffled = halo_of(tab, 1)
  take_short_ride(tab)
  second_story = story(tab)
  tab.click("Roses")
  open_rose(tab, 1)
  expect tab.texts(css("h2")) == ["Rose 1"] and story(tab) == first_story
  expect original_in_rose(tab) == advertisement.map(pane => pane.glass)
  expect not tab.is_visible(css(".countdown")) and not tab.is_visible("Ride again")
  pick(tab, "Nadia")
  expect story(tab) == "Nadia of the Milk is humming a mattress ad."
  tab.press("escape")
  expect tab.is_focused(css(".nave li:nth-child(2) .plain"))
  tab.press("escape")
  wait(250ms)
  expect story(tab) == second_story and original_in_rose(tab) == shuffled
}

test "a rose that's opened from the depot can be saved, and leaves the waiting ride alone" {
  set_time_limit(3m)
  tab = board()
  take_short_ride(tab)
  ride_again(tab)
  tab.type("Swing the sun", "39")
  tab.click("Roses")
  open_rose(tab, 1)
  expect tab.is_disabled("Pane 1, Sleep: pink")
  pick(tab, "Nadia")
  for key in ["b", "right"] { tab.press_in("Back", key) }
  tab.click("Save the rose")
  expect becomes_true(1s, () => tab.downloads().size == 1)
  wait(5s)
  for _ in 0..2 { tab.click("Back") }
  expect tab.value("Swing the sun") == "39" and tab.is_visible("Start the ride")
  take_short_ride(tab)
  expect tab.is_visible(role(:timer)) and story(tab).contains(" caught it from ")
}
