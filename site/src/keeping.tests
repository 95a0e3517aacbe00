// The roses in the storage: reloads, other tabs, damage and refusals.
import test_tabs { css, wait }
import ./made_up { nave_of }
import ./visitor {
  board, down, make_rose, nave_hint, notice, numbers, numbers_after_reload, open_rose,
  pick_original, pinned, remove_rose, take_on, take_short_ride, tally,
}

with test_tabs

test "a thirteenth rose pushes out the oldest, no number is reused, and two tabs share them" {
  set_time_limit(10m)
  tab = nave_of(0)
  for _ in 0..13 { make_rose(tab) }
  expect numbers(tab) == [13, 12, 11, 10, 9, 8, 7, 6, 5, 4, 3, 2]
  remove_rose(tab, 13)
  expect numbers_after_reload(tab) == [12, 11, 10, 9, 8, 7, 6, 5, 4, 3, 2]
  make_rose(tab)
  expect numbers(tab) == [14, 12, 11, 10, 9, 8, 7, 6, 5, 4, 3, 2]
  take_short_ride(board())
  expect numbers(tab) == [15, 14, 12, 11, 10, 9, 8, 7, 6, 5, 4, 3]
}

test "two tabs that reach the terminus in the same frame each keep their own rose" {
  set_time_limit(3m)
  tabs = [board(), board()]
  for tab in tabs { tab.type("Swing the sun", "39") }
  wait(1500ms)
  for tab in tabs { tab.click("Skip to the terminus") }
  wait(7s)
  for tab in tabs {
    tab.click("Roses")
    expect numbers(tab) == [2, 1]
  }

  // Both are asked about the same rose, and both say yes.
  for tab in tabs { tab.click("Remove Rose 2") }
  for tab in tabs { tab.click("Remove it") }
  expect tabs.all(tab => numbers(tab) == [1])
}

test "a stored rose whose descendant differs in two panes is left out, and the others show" {
  set_time_limit(3m)
  tab = nave_of(0)
  for _ in 0..3 { make_rose(tab) }
  text = tab.stored(:local, "rose/2") else panic("it was kept")

  // The descendant comes last, and has the ad's first pane.
  (sung, stained) = (`"tune":[{"glass":"pink"}`, `"tune":[{"glass":"gold"}`)
  [before, original, descendant] = text.split_text(sung).list() else panic("both begin in pink")
  tab.store(:local, "rose/2", concat([before, sung, original, stained, descendant]).utf8_lossy())
  expect numbers_after_reload(tab) == [3, 1]
}

test "an unreadable rose is left out, and its number stays used even if the count is lost" {
  set_time_limit(3m)
  tab = nave_of(3)
  text = tab.stored(:local, "rose/3") else panic("it was stored")
  tab.store(:local, "rose/3", each("", text[..text.size / 2], tab.stored(:local, "rose/1") else ""))
  tab.store(:local, "rose/last", "9223372036854775807")
  expect numbers_after_reload(tab) == [2, 1]
  make_rose(tab)
  expect numbers(tab) == [4, 2, 1]
}

test "roses that the browser won't store last until a reload, and cost no stored rose its place" {
  set_time_limit(3m)
  tab = nave_of(12)
  tab.set_storage_full(true)
  expect not tab.has_text(css(".nave"), "until a reload")
  make_rose(tab)
  expect tab.is_visible("This browser won’t store Rose 13, so it will last only until a reload.")
  make_rose(tab)
  expect numbers(tab) == [14, 13, 12, 11, 10, 9, 8, 7, 6, 5, 4, 3]
  expect tab.has_text(css(".nave"), "Roses 14, 13, so they will last only until a reload.")
  remove_rose(tab, 14)
  tab.click("Back")
  tab.click("Roses")
  expect numbers(tab) == [13, 12, 11, 10, 9, 8, 7, 6, 5, 4, 3]
  expect numbers_after_reload(tab) == [12, 11, 10, 9, 8, 7, 6, 5, 4, 3, 2, 1]
}

test "the stored rose that an unstored one pushed out is back after a reload, if there's a place" {
  set_time_limit(3m)
  tab = nave_of(12)
  for is_full in [true, false] {
    tab.set_storage_full(is_full)
    make_rose(tab)
  }

  expect numbers(tab) == down(14, 3)
  expect notice(tab) == "This browser won’t store Rose 13, so it will last only until a reload."
  expect numbers_after_reload(tab) == [14] + down(12, 3) + [1] and notice(tab) == nave_hint
}

// The page stored these in January 2027, after two short rides and a pin. Visitors still have such
// texts, so don't bring them up to date.
const stored_earlier: List<(Text, Text)> = [
  (
    "rose/1",
    `{"number":1,"lineage":{"versions":[{"singer":{"ticket":1,"name":"Nadia","quirk":{"coat":"violet","scarf":"gold","shopping":"milk","weak_pane":4},"looks":{"headwear":"long_hair","skin":2,"hair":4,"has_beard":false,"has_glasses":false}},"tune":[{"glass":"pink"},{"glass":"turquoise"},{"glass":"sapphire"},{"glass":"gold"},{"glass":"emerald"},{"glass":"turquoise"},{"glass":"amber"},{"glass":"ruby"}]},{"singer":{"ticket":7,"name":"Derek","quirk":{"coat":"amber","scarf":"turquoise","shopping":"cake","weak_pane":7},"looks":{"headwear":"curls","skin":2,"hair":0,"has_beard":true,"has_glasses":false}},"tune":[{"glass":"pink"},{"glass":"turquoise"},{"glass":"sapphire"},{"glass":"gold"},{"glass":"emerald"},{"glass":"turquoise"},{"glass":"amber"},{"glass":"amber","misheard":"cake"}],"source":{"parent":0,"pane":7}}]}}`,
  ),
  (
    "rose/2",
    `{"number":2,"lineage":{"versions":[{"singer":{"ticket":1,"name":"Derek","quirk":{"coat":"amber","scarf":"turquoise","shopping":"cake","weak_pane":7},"looks":{"headwear":"curls","skin":2,"hair":0,"has_beard":true,"has_glasses":false}},"tune":[{"glass":"pink"},{"glass":"turquoise"},{"glass":"sapphire"},{"glass":"gold"},{"glass":"emerald"},{"glass":"turquoise"},{"glass":"amber"},{"glass":"amber","misheard":"cake"}]},{"singer":{"ticket":7,"name":"Barry","quirk":{"coat":"sapphire","scarf":"gold","shopping":"lamp","weak_pane":3},"looks":{"headwear":"headscarf","skin":1,"hair":3,"has_beard":false,"has_glasses":false}},"tune":[{"glass":"pink"},{"glass":"turquoise"},{"glass":"sapphire"},{"glass":"sapphire","misheard":"lamp"},{"glass":"emerald"},{"glass":"turquoise"},{"glass":"amber"},{"glass":"amber","misheard":"cake"}],"source":{"parent":0,"pane":3}}],"provenance":{"rose":1,"version":1,"hops":1,"rides":1}}}`,
  ),
  ("rose/last", "2"),
  ("rose/pin/1", "pinned"),
]

test "two short rides and a pin are stored just as they always were" {
  set_time_limit(3m)
  tab = board()
  take_short_ride(tab)
  take_on(tab)
  take_short_ride(tab)
  tab.click("Roses")
  tab.click("Pin Rose 1")
  expect tab.stored_keys(:local) == ["rose/1", "rose/2", "rose/last", "rose/pin/1"]
  for (key, text) in stored_earlier { expect tab.stored(:local, key) == text }
}

test "the roses and the pin that an earlier page stored still open" {
  set_time_limit(3m)
  tab = board()
  for (key, text) in stored_earlier { tab.store(:local, key, text, is_heard: false) }
  expect numbers_after_reload(tab) == [2, 1] and pinned(tab) == [1]
  open_rose(tab, 2)
  expect tally(tab).ends_with("That's 2 hops in all, over 2 rides.")
  pick_original(tab)
  tab.click("Derek brought it from Rose 1.")
  expect tab.texts(css("h2")) == ["Rose 1"]
}
