// The way from rose to rose and back, and the version that's picked at each.
import test_tabs { BrowserTab, becomes_true, css, wait }
import ./made_up { nave_of }
import ./visitor {
  board, numbers, open_rose, pause_between_presses, pick_original, remove_rose, take_on,
  take_short_ride, tally,
}

with test_tabs

fn heading(tab: BrowserTab) -> Text { tab.texts(css("h2")).join(" ") }

// How many hops the picked version is from the original, in a short ride's rose.
fn picked_hops(tab: BrowserTab) -> Int? {
  [1, 2].find_where(level => tab.count(css("[aria-level='{level}'][aria-selected='true']")) == 1)
}

test "Escape retraces the captions, and finds each rose's pick and focus as they were left" {
  set_time_limit(5m)
  tab = board()
  take_short_ride(tab)
  for _ in 0..2 {
    take_on(tab)
    take_short_ride(tab)
  }

  tab.click("Roses")
  open_rose(tab, 3)
  for _ in 0..2 {
    pick_original(tab)
    tab.click(css(".story button"))
    pause_between_presses()
  }

  expect heading(tab) == "Rose 1" and picked_hops(tab) == 1
  for number in [2, 3] {
    tab.press("escape")
    expect heading(tab) == "Rose {number}" and picked_hops(tab) == 0
    expect tab.is_focused(css(".story button"))
  }

  tab.press("escape")
  expect heading(tab) == "The nave" and tab.is_focused(css("#rose-3"))
  tab.press("escape")
  expect heading(tab) == "All change" and picked_hops(tab) == 1
  expect tally(tab).ends_with("That's 3 hops in all, over 3 rides.")
}

test "a rose always opens from the nave with its newest picked, and the terminus keeps its own" {
  set_time_limit(3m)
  tab = board()
  take_short_ride(tab)
  pick_original(tab)
  tab.click("Roses")
  for _ in 0..2 {
    open_rose(tab, 1)
    expect picked_hops(tab) == 1
    pick_original(tab)
    expect picked_hops(tab) == 0
    tab.click("Back")
    pause_between_presses()
  }

  tab.click("Back")
  expect heading(tab) == "All change" and picked_hops(tab) == 0
}

fn remove_in_other_tab(number: Int) {
  other = board()
  other.click("Roses")
  remove_rose(other, number)
}

test "an opened rose that another tab removes stays open, and can be saved but not taken on" {
  set_time_limit(3m)
  tab = nave_of(2)
  open_rose(tab, 1)
  expect tab.is_visible("Take this one on")
  remove_in_other_tab(1)
  expect heading(tab) == "Rose 1" and not tab.is_visible("Take this one on")
  tab.click("Save the rose")
  expect becomes_true(1s, () => tab.downloads().map(file => file.name) == ["jingle-rose.png"])
  tab.click("Back")
  expect heading(tab) == "The nave" and numbers(tab) == [2]
}

test "the terminus's rose stays on show if another tab removes it, and its countdown goes on" {
  set_time_limit(3m)
  tab = board()
  take_short_ride(tab)
  expect tab.is_visible("Take this one on") and tab.is_visible("Next ride in 25 s.")
  remove_in_other_tab(1)
  wait(5s)
  expect tab.name_of(css("canvas")) == "A rose window of 2 versions of the jingle."
  expect tab.is_visible("Next ride in 20 s.") and not tab.is_visible("Take this one on")
}
