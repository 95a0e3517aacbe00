// The roses in the storage: reloads, other tabs, damage and refusals.
import test_tabs { css, wait }
import ./made_up { nave_of }
import ./visitor { board, make_rose, numbers, numbers_after_reload, remove_rose, take_short_ride }

with test_tabs

test "a thirteenth rose pushes out the oldest, no number is reused, and two tabs share them" {
  set_time_limit(10m)
  tab = nave_of(0)
  for _ in 0..13 { make_rose(tab) }
  expect numbers(tab) == [13, 12, 11, 10, 9, 8, 7, 6, 5, 4, 3, 2]
  remove_rose(tab, 13)
  expect numbers_after_reload(tab) == [12, 11, 10, 9, 8, 7, 6, 5, 4, 3, 2]
  make_rose(tab)
  expect numbers(tab) == [14, 12, 11, 10, 9, 8, 7, 6, 5, 4, 3, 2]
  take_short_ride(board())
  expect numbers(tab) == [15, 14, 12, 11, 10, 9, 8, 7, 6, 5, 4, 3]
}

test "two tabs that reach the terminus in the same frame each keep their own rose" {
  set_time_limit(3m)
  tabs = [board(), board()]
  for tab in tabs { tab.type("Swing the sun", "39") }
  wait(1500ms)
  for tab in tabs { tab.click("Skip to the terminus") }
  wait(7s)
  for tab in tabs {
    tab.click("Roses")
    expect numbers(tab) == [2, 1]
  }

  // Both are asked about the same rose, and both say yes.
  for tab in tabs { tab.click("Remove Rose 2") }
  for tab in tabs { tab.click("Remove it") }
  expect tabs.all(tab => numbers(tab) == [1])
}

test "a stored rose whose descendant differs in two panes is left out, and the others show" {
  set_time_limit(3m)
  tab = nave_of(0)
  for _ in 0..3 { make_rose(tab) }
  text = tab.stored(:local, "rose/2") else panic("it was kept")

  // The descendant comes last, and has the ad's first pane.
  (sung, stained) = (`"tune":[{"glass":"pink"}`, `"tune":[{"glass":"gold"}`)
  [before, original, descendant] = text.split_text(sung).list() else panic("both begin in pink")
  tab.store(:local, "rose/2", concat([before, sung, original, stained, descendant]).utf8_lossy())
  expect numbers_after_reload(tab) == [3, 1]
}

test "an unreadable rose is left out, and its number stays used even if the count is lost" {
  set_time_limit(3m)
  tab = nave_of(3)
  text = tab.stored(:local, "rose/3") else panic("it was stored")
  tab.store(:local, "rose/3", each("", text[..text.size / 2], tab.stored(:local, "rose/1") else ""))
  tab.store(:local, "rose/last", "9223372036854775807")
  expect numbers_after_reload(tab) == [2, 1]
  make_rose(tab)
  expect numbers(tab) == [4, 2, 1]
}

test "roses that the browser won't store last until a reload, and cost no stored rose its place" {
  set_time_limit(3m)
  tab = nave_of(12)
  tab.set_storage_full(true)
  expect not tab.has_text(css(".nave"), "until a reload")
  make_rose(tab)
  expect tab.is_visible("This browser won’t store Rose 13, so it will last only until a reload.")
  make_rose(tab)
  expect numbers(tab) == [14, 13, 12, 11, 10, 9, 8, 7, 6, 5, 4, 3]
  expect tab.has_text(css(".nave"), "Roses 14, 13, so they will last only until a reload.")
  remove_rose(tab, 14)
  tab.click("Back")
  tab.click("Roses")
  expect numbers(tab) == [13, 12, 11, 10, 9, 8, 7, 6, 5, 4, 3]
  expect numbers_after_reload(tab) == [12, 11, 10, 9, 8, 7, 6, 5, 4, 3, 2, 1]
}
