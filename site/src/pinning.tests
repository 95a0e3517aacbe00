// Pinning a rose, so that no new one pushes it out.
import test_tabs { BrowserTab, css, wait }
import ./made_up { nave_of, store_pins, store_rose }
import ./visitor {
  board, brought_hint, down, enter, make_rose, nave_hint, new_tune_hint, notice, numbers,
  numbers_after_reload, open_rose, panes, pause_between_presses, pinned, remove_rose, skip_to_rose,
  story, take_on, take_short_ride, tally,
}

with test_tabs

fn pin(tab: BrowserTab, roses: [Int]) {
  for number in roses { tab.click("Pin Rose {number}") }
}

fn lost_pin(number: Int) -> Text {
  "Rose {number} lost its pin, because only eleven can be pinned: the next rose needs a place."
}

fn rose_on_show(tab: BrowserTab) -> List<Text> {
  [tally(tab)] + panes(tab) + tab.texts(css("[aria-level]"))
}

test "a pin marks its rose alone, outlasts a reload, and alters no rose" {
  set_time_limit(3m)
  tab = board()
  take_short_ride(tab)
  noted = rose_on_show(tab)
  tab.click("Roses")
  for _ in 0..2 { make_rose(tab) }
  stored = [1, 2, 3].map(number => tab.stored(:local, "rose/{number}"))
  expect pinned(tab) == [] and notice(tab) == nave_hint
  pin(tab, [1])
  expect pinned(tab) == [1] and numbers(tab) == [3, 2, 1] and notice(tab) == nave_hint
  expect numbers_after_reload(tab) == [3, 2, 1] and pinned(tab) == [1]
  open_rose(tab, 1)
  expect rose_on_show(tab) == noted
  expect [1, 2, 3].map(number => tab.stored(:local, "rose/{number}")) == stored
}

test "the oldest rose that isn't pinned goes, and one that's unpinned waits for its turn" {
  set_time_limit(10m)
  tab = nave_of(0)
  for _ in 0..12 { make_rose(tab) }
  pin(tab, [1, 3])
  for _ in 0..2 { make_rose(tab) }
  expect numbers(tab) == down(14, 5) + [3, 1] and pinned(tab) == [3, 1]
  expect numbers_after_reload(tab) == down(14, 5) + [3, 1] and pinned(tab) == [3, 1]
  tab.click("Unpin Rose 1")
  expect numbers(tab) == down(14, 5) + [3, 1] and pinned(tab) == [3]
  expect numbers_after_reload(tab) == down(14, 5) + [3, 1] and pinned(tab) == [3]
  make_rose(tab)
  expect numbers(tab) == down(15, 5) + [3] and pinned(tab) == [3]
}

test "a pin that's set in another tab during a ride is heeded at its terminus" {
  set_time_limit(5m)
  tab = nave_of(12)
  tab.click("Back")
  tab.type("Swing the sun", "39")
  wait(1500ms)
  other = board()
  other.click("Roses")
  pin(other, [1])
  skip_to_rose(tab)
  tab.click("Roses")
  for either in [tab, other] {
    expect numbers(either) == down(13, 3) + [1] and pinned(either) == [1]
  }

  tab.click("Unpin Rose 1")
  pin(other, [4])
  expect pinned(tab) == [4] and pinned(other) == [4]
}

test "a pin is heeded even by a tab that was frozen as it was set" {
  set_time_limit(3m)
  tab = nave_of(12)
  tab.store(:local, "rose/pin/1", "pinned", is_heard: false)
  make_rose(tab)
  expect numbers(tab) == down(13, 3) + [1] and pinned(tab) == [1]
}

test "a pinned rose can be removed, by a question that says it's pinned, and its pin goes too" {
  set_time_limit(3m)
  tab = nave_of(0)
  make_rose(tab)
  tab.click("Remove Rose 1")
  expect tab.is_visible("Its 2 versions will be gone for good.")
  tab.click("Keep it")
  pause_between_presses()
  pin(tab, [1])
  tab.click("Remove Rose 1")
  expect tab.is_visible("Remove Rose 1?")
  expect tab.is_visible("It’s pinned. Its 2 versions will be gone for good.")
  tab.click("Keep it")
  expect pinned(tab) == [1]
  remove_rose(tab, 1)
  expect numbers(tab) == [] and tab.stored_keys(:local) == ["rose/last"]
  make_rose(tab)
  expect numbers(tab) == [2] and pinned(tab) == []
}

test "a pin that has outlived its rose and the count doesn't pass to a new rose" {
  set_time_limit(3m)
  tab = nave_of(0)
  tab.store(:local, "rose/pin/1", "pinned")
  make_rose(tab)
  expect numbers_after_reload(tab) == [2] and pinned(tab) == []
}

test "a rose that's just been pinned can be taken on from its terminus" {
  set_time_limit(3m)
  tab = nave_of(0)
  make_rose(tab)
  pin(tab, [1])
  tab.click("Back")
  take_on(tab)
  expect story(tab) == "Derek brought it from Rose 1." and tab.is_visible(brought_hint)
  tab.click(css(".pane:first-child"))
  expect tab.is_visible(new_tune_hint)
}

test "on a small phone, a rose is pinned by touch and unpinned by keyboard, and keeps the focus" {
  set_time_limit(3m)
  tab = nave_of(3)
  tab.resize(320, 568)
  remove_box = tab.bounding_box("Remove Rose 2")
  tab.tap("Pin Rose 2")
  expect pinned(tab) == [2] and tab.is_focused("Unpin Rose 2")
  expect tab.bounding_box("Remove Rose 2") == remove_box
  buttons = tab.bounding_boxes(css("button"))
  for at, button in buttons {
    expect not buttons[..at].any(other => other.overlaps(button))
  }

  expect not tab.overflows_horizontally(css("html"))
    and not tab.overflows_horizontally(css(".nave"))
  tab.press(each("enter", "space"))
  expect pinned(tab) == [] and tab.is_focused("Pin Rose 2")
  enter(tab, "Pin Rose 1")
  expect pinned(tab) == [1] and tab.is_focused("Unpin Rose 1")
}

test "the last unpinned rose of a full nave says why it can't be pinned, and makes way" {
  set_time_limit(3m)
  reason = "The next rose needs a place. Unpin another to pin this one."
  tab = nave_of(12)
  pin(tab, down(10, 1))
  expect not tab.is_visible(reason)
  pin(tab, [12])
  expect tab.is_disabled("Pin Rose 11") and tab.is_visible(reason)
  make_rose(tab)
  expect numbers(tab) == [13, 12] + down(10, 1) and pinned(tab) == [12] + down(10, 1)
  tab.click("Unpin Rose 5")
  pin(tab, [13])
  expect pinned(tab) == [13, 12] + down(10, 6) + down(4, 1) and tab.is_disabled("Pin Rose 5")
}

test "two tabs can't pin twelve between them, even if one hasn't heard the other" {
  set_time_limit(3m)
  tab = nave_of(12)
  pin(tab, down(10, 1))
  tab.store(:local, "rose/pin/11", "pinned", is_heard: false)
  pin(tab, [12])
  expect pinned(tab) == down(11, 1) and tab.stored(:local, "rose/pin/12") is none
}

test "if twelve pins are found stored, the newest rose's gives way, and stays off" {
  set_time_limit(3m)
  tab = nave_of(12)
  store_pins(tab, 12)
  expect numbers_after_reload(tab) == down(12, 1) and pinned(tab) == down(11, 1)
  expect notice(tab) == lost_pin(12)
  tab.click("Unpin Rose 1")
  for target in ["Back", "Roses"] { tab.click(target) }
  expect pinned(tab) == down(11, 2)
  pin(tab, [1])
  make_rose(tab)
  expect numbers(tab) == [13] + down(11, 1) and pinned(tab) == down(11, 1)
}

test "the nave warns of a lost pin and of an unstored rose together, until a reload" {
  set_time_limit(3m)
  tab = board()
  for number in 1..=12 { store_rose(tab, number) }
  store_pins(tab, 12)
  expect numbers_after_reload(tab) == down(12, 1)
  tab.set_storage_full(true)
  make_rose(tab)
  expect numbers(tab) == [13] + down(11, 1)
  expect notice(tab)
    == "{lost_pin(12)} This browser won’t store Rose 13, so it will last only until a reload."
  expect numbers_after_reload(tab) == down(12, 1) and pinned(tab) == down(11, 1)
  expect notice(tab) == nave_hint
}

test "a pin that isn't stored gives way to another tab's eleventh, and the next rose is kept" {
  set_time_limit(3m)
  tab = nave_of(12)
  pin(tab, down(10, 1))
  tab.set_storage_full(true)
  pin(tab, [11])
  tab.set_storage_full(false)
  other = board()
  other.click("Roses")
  pin(other, [12])
  for either in [tab, other] { expect pinned(either) == [12] + down(10, 1) }
  expect notice(tab) == lost_pin(11) and notice(other) == nave_hint
  tab.click("Back")
  take_short_ride(tab)
  expect tab.is_enabled("Take this one on")
  tab.click("Roses")
  for either in [tab, other] { expect numbers(either) == [13, 12] + down(10, 1) }
  for either in [tab, other] {
    expect numbers_after_reload(either) == [13, 12] + down(10, 1)
  }
}

test "pins that are first found at the terminus give way there, and the nave says so later" {
  set_time_limit(3m)
  tab = nave_of(13)
  store_pins(tab, 13)
  make_rose(tab)
  expect numbers(tab) == [14] + down(11, 1) and pinned(tab) == down(11, 1)
  expect notice(tab).starts_with("Roses 13, 12 lost their pins, because only eleven can be pinned")
  expect numbers_after_reload(tab) == [14] + down(11, 1) and notice(tab) == nave_hint
}

test "the nave stops saying that a rose lost its pin once it's pinned again or removed" {
  set_time_limit(3m)
  tab = nave_of(12)
  store_pins(tab, 12, is_heard: true)
  tab.click("Unpin Rose 1")
  expect notice(tab) == lost_pin(12)
  each(pin(tab, [12]), tab.store(:local, "rose/pin/12", "pinned"), remove_rose(tab, 12))
  expect notice(tab) == nave_hint
}

test "a pin that the browser won't store lasts until a reload, and the nave says so" {
  set_time_limit(3m)
  tab = nave_of(0)
  make_rose(tab)
  tab.set_storage_full(true)
  pin(tab, [1])
  for _ in 0..2 {
    expect pinned(tab) == [1]
    expect notice(tab)
      == "This browser won’t store the pin on Rose 1, so it will last only until a reload."
    for target in ["Back", "Roses"] { tab.click(target) }
  }

  expect numbers_after_reload(tab) == [1] and pinned(tab) == [] and notice(tab) == nave_hint
}

test "with full storage, pins still guard their roses, and can be taken off" {
  set_time_limit(3m)
  tab = nave_of(12)
  pin(tab, [2])
  tab.set_storage_full(true)
  pin(tab, [1])
  make_rose(tab)
  pin(tab, [13])
  expect numbers(tab) == down(13, 4) + [2, 1] and pinned(tab) == [13, 2, 1]
  expect notice(tab)
    == "This browser won’t store Rose 13, so it will last only until a reload. This browser won’t store the pins on Roses 13, 1, so they will last only until a reload."
  for number in [1, 2] { tab.click("Unpin Rose {number}") }
  expect numbers(tab) == down(13, 4) + [2, 1] and pinned(tab) == [13]
  remove_rose(tab, 13)
  expect notice(tab) == nave_hint
  expect numbers_after_reload(tab) == down(12, 1) and pinned(tab) == []
}

test "the pin of a rose that isn't stored isn't stored either, even once there's room" {
  set_time_limit(3m)
  tab = nave_of(0)
  tab.set_storage_full(true)
  make_rose(tab)
  tab.set_storage_full(false)
  pin(tab, [1])
  expect pinned(tab) == [1] and tab.stored_keys(:local) == []
}

// Both naves are full, and Rose 1 has a pin that only the first tab knows of.
fn tabs_with_unstored_pin() -> (BrowserTab, BrowserTab) {
  tab = nave_of(12)
  tab.set_storage_full(true)
  pin(tab, [1])
  tab.set_storage_full(false)
  other = board()
  other.click("Roses")
  expect pinned(tab) == [1] and pinned(other) == []
  (tab, other)
}

test "a rose whose pin isn't stored stays in its own tab when another tab pushes it out" {
  set_time_limit(3m)
  (tab, other) = tabs_with_unstored_pin()
  make_rose(other)
  expect numbers(other) == down(13, 2)
  expect numbers(tab) == down(13, 3) + [1] and pinned(tab) == [1]
  expect notice(tab).starts_with("This browser won’t store Rose 1, so it will last only until")
}

test "such a rose goes for good if its pin then gives way" {
  set_time_limit(3m)
  (tab, other) = tabs_with_unstored_pin()
  make_rose(other)
  pin(other, down(12, 2))
  expect numbers(tab) == down(13, 2) and notice(tab) == lost_pin(1)
  remove_rose(tab, 13)
  expect numbers(tab) == down(12, 2)
}

test "a rose whose pin isn't stored can be removed in another tab" {
  set_time_limit(3m)
  (tab, other) = tabs_with_unstored_pin()
  remove_rose(other, 1)
  expect numbers(tab) == down(12, 2) and notice(tab) == nave_hint
}

test "a pin that isn't stored is shared once another tab stores it" {
  set_time_limit(3m)
  (tab, other) = tabs_with_unstored_pin()
  pin(other, [1])
  expect pinned(tab) == [1] and notice(tab) == nave_hint
  other.click("Unpin Rose 1")
  expect pinned(tab) == []
}

test "a rose that an unstored one pushed out comes back if another tab pins it" {
  set_time_limit(3m)
  tab = nave_of(12)
  tab.set_storage_full(true)
  make_rose(tab)
  tab.set_storage_full(false)
  expect numbers(tab) == down(13, 2)
  tab.store(:local, "rose/pin/1", "pinned")
  expect numbers(tab) == down(13, 3) + [1] and pinned(tab) == [1]

  // Rose 2 is still stored, but doesn't take the place of one that's unpinned.
  tab.click("Unpin Rose 1")
  for target in ["Back", "Roses"] { tab.click(target) }
  expect numbers(tab) == down(13, 3) + [1] and pinned(tab) == []
  expect numbers_after_reload(tab) == down(12, 1)
}

test "unpinning removes nothing, even after a stored rose has replaced an unstored one" {
  set_time_limit(3m)
  tab = nave_of(12)
  pin(tab, down(11, 1))
  for is_full in [true, false] {
    tab.set_storage_full(is_full)
    make_rose(tab)
  }

  tab.click("Unpin Rose 1")
  expect numbers(tab) == [14] + down(11, 1)
  expect numbers_after_reload(tab) == [14] + down(11, 1) and pinned(tab) == down(11, 2)
}
