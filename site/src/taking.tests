// Taking a version on, from one rose to the next ride.
import test_tabs { BrowserTab, TestColor, css, open_blank_tab, role, wait }
import ./painted { halo_of, on_bus, original_in_rose }
import ./visitor {
  board, board_bus, brought_hint, enter, new_tune_hint, notes, open_rose, panes,
  pause_between_presses, pick, plaques, remove_rose, ride_again, skip_to_rose, story, tab_to,
  take_on, take_short_ride, tally, words,
}

with test_tabs

const short_tally = "One jingle got on, and 2 got off. The furthest is 1 hop from the original."
const ad_words = "Sleep like a saint at Mat tress Dave’s"

fn hummers(tab: BrowserTab) -> Text { tab.name_of(css("canvas")).cut_text("Humming: ").1 else "" }

// The first singer in the family tree who is this many hops out.
fn singer_at(tab: BrowserTab, hops: Int) -> Text {
  tab.texts(css("[aria-level='{hops + 1}']"))[0].cut(' ').0
}

test "a version is taken from rose to rose, and its line is counted even once the first has gone" {
  set_time_limit(10m)
  tab = board()
  tab.click("Start the ride")
  wait(80s)
  expect tally(tab)
    == "One jingle got on, and 12 got off. The furthest is 4 hops from the original."
  barry = singer_at(tab, 4)
  pick(tab, barry)
  (barrys, barrys_notes, barrys_story) = (panes(tab), notes(tab), story(tab))
  take_on(tab)
  expect tab.name_of(css("canvas")) == "A stained glass bus at The Depot. Humming: {barry}."
  expect panes(tab) == barrys and story(tab) == "{barry} brought it from Rose 1."
  halo = halo_of(tab, 1)
  expect halo.map(glass => Text(glass.note)).join(" ") == barrys_notes

  take_short_ride(tab)
  expect tally(tab) == "{short_tally} That's 5 hops in all, over 2 rides."
  expect tab.count(css("[aria-level]")) == 2 and singer_at(tab, 0) == barry
  expect original_in_rose(tab) == halo
  (heir, heirs) = (singer_at(tab, 1), panes(tab))
  expect heirs.count(pane => not barrys.has(pane)) == 1
  pick(tab, barry)
  tab.click("{barry} brought it from Rose 1.")
  wait(250ms)
  expect tab.texts(css("h2")) == ["Rose 1"] and panes(tab) == barrys and story(tab) == barrys_story
  expect tab.name_of(css("canvas")) == "A rose window of 12 versions of the jingle."
  expect tab.texts(css("[aria-selected='true']"))[0].starts_with("{barry} ")
  tab.click("Back")
  expect tab.is_focused("{barry} brought it from Rose 1.") and tab.is_visible("The bus will wait.")

  tab.click("Roses")
  tab.click("Remove Rose 1")
  tab.click("Keep it")
  expect plaques(tab) == ["Rose 2 2 versions", "Rose 1 12 versions"]
  remove_rose(tab, 1)
  open_rose(tab, 2)
  pick(tab, barry)
  expect story(tab) == "{barry} brought it from Rose 1, which is no longer kept."
  expect not tab.is_visible(css(".story button"))
  pick(tab, heir)
  take_on(tab)
  take_short_ride(tab)
  expect tally(tab) == "{short_tally} That's 6 hops in all, over 3 rides."
  wait(26s)
  expect hummers(tab) == "{heir}." and panes(tab) == heirs
  expect story(tab) == "{heir} brought it from Rose 2."
  tab.click("Roses")
  expect plaques(tab) == ["Rose 3 2 versions", "Rose 2 2 versions"]

  tab.reload()
  expect words(tab) == ad_words and story(tab).ends_with("is humming a mattress ad.")
  tab.click("Roses")
  open_rose(tab, 3)
  expect tally(tab) == "{short_tally} That's 6 hops in all, over 3 rides."
}

test "a pane that's changed and set back makes a new tune, whose singer stays for that ride" {
  set_time_limit(3m)
  tab = board()
  take_short_ride(tab)
  (dereks, dereks_notes) = (panes(tab), notes(tab))
  take_on(tab)
  expect words(tab) == "Sleep like a saint at Mat tress Cake"
  for _ in 0..8 { tab.click(css(".pane:first-child")) }
  expect notes(tab) == dereks_notes and words(tab) == ad_words
  expect story(tab) == "Derek of the Cake is humming a mattress ad."
  take_short_ride(tab)
  expect tally(tab) == short_tally and singer_at(tab, 0) == "Derek"
  tab.click("Ride again")
  expect notes(tab) == dereks_notes and hummers(tab) != "Derek."
  pause_between_presses()
  tab.click("Roses")
  open_rose(tab, 1)
  expect panes(tab) == dereks and tally(tab) == short_tally
}

test "shuffling makes a new tune too" {
  set_time_limit(2m)
  tab = board()
  take_short_ride(tab)
  take_on(tab)
  tab.click("Shuffle")
  expect words(tab) == ad_words and story(tab) == "Derek of the Cake is humming a mattress ad."
}

test "the depot's hint warns that a pane starts a new tune, while the opening comes from a rose" {
  set_time_limit(3m)
  tab = board()
  expect tab.texts(css(".hint")) == [new_tune_hint]
  take_short_ride(tab)
  take_on(tab)
  expect story(tab) == "Derek brought it from Rose 1." and tab.texts(css(".hint")) == [brought_hint]
  tab.click("Start the ride")
  expect not tab.is_visible(brought_hint)
  skip_to_rose(tab)
  tab.click("Ride again")
  expect tab.texts(css(".hint")) == [brought_hint]
  pause_between_presses()
  tab.click(each(css(".pane:first-child"), "Shuffle"))
  expect tab.texts(css(".hint")) == [new_tune_hint]
}

// The first singer's hat, brow, beard, shopping and coat.
fn first_singers_colors(tab: BrowserTab) -> List<TestColor> {
  [(0.0, -33.0), (0.0, -11.0), (14.0, 24.0), (0.0, 90.0), (-40.0, 80.0)].map(
    ((x, y)) => on_bus(tab, 450.0 + x, 268.0 + y)
  )
}

test "the original can be taken on at the depot, and its singer is painted just as they were" {
  set_time_limit(3m)
  tab = board()
  nadias = first_singers_colors(tab)
  take_short_ride(tab)
  ride_again(tab)
  expect first_singers_colors(tab) != nadias
  tab.click("Roses")
  open_rose(tab, 1)
  pick(tab, "Nadia")
  take_on(tab)
  expect first_singers_colors(tab) == nadias and story(tab) == "Nadia brought it from Rose 1."
  take_short_ride(tab)
  expect tally(tab) == "{short_tally} That's 1 hop in all, over 2 rides."
  expect tab.is_visible(role(:timer))
}

test "a brought tune that nobody catches makes no rose, and is brought again" {
  set_time_limit(3m)
  tab = board()
  take_short_ride(tab)
  take_on(tab)
  tab.click("Start the ride")
  tab.click("Skip to the terminus")
  wait(2500ms)
  expect tab.is_disabled("Derek brought it from Rose 1.")
  wait(4500ms)
  expect tally(tab) == "Nobody caught the jingle. Dave will be disappointed."
  expect not tab.is_visible("Take this one on")
  tab.click("Ride again")
  expect story(tab) == "Derek brought it from Rose 1."

  // Another tab removes the rose.
  other = board()
  other.click("Roses")
  remove_rose(other, 1)
  expect story(tab) == "Derek brought it from Rose 1, which is no longer kept."
}

test "in a browser that stores nothing, a rose is in the nave and can be taken on" {
  set_time_limit(3m)
  tab = open_blank_tab()
  tab.set_storage_full(true)
  tab.visit("/")
  tab.set_frame_rate(4)
  wait(500ms)
  take_short_ride(tab)
  tab.click("Roses")
  expect plaques(tab) == ["Rose 1 2 versions"] and tab.stored_keys(:local) == []
  expect tab.is_visible("This browser won’t store Rose 1, so it will last only until a reload.")
  open_rose(tab, 1)
  (heir, heirs) = (singer_at(tab, 1), panes(tab))
  take_on(tab)
  expect story(tab) == "{heir} brought it from Rose 1." and panes(tab) == heirs
}

test "on a phone, it's all done by touch" {
  set_time_limit(3m)
  tab = board_bus(:tall)
  take_short_ride(tab)
  tab.tap("Take this one on")
  pause_between_presses()
  take_short_ride(tab)
  for target in ["Roses", css("#rose-2"), css("#picture"), "Aidan brought it from Rose 1."] {
    tab.tap(target)
    pause_between_presses()
  }

  expect tab.texts(css("h2")) == ["Rose 1"] and story(tab).starts_with("Aidan caught it")
  for target in ["Back", "Back", "Remove Rose 1", "Remove it"] {
    tab.tap(target)
    pause_between_presses()
  }

  expect plaques(tab) == ["Rose 2 2 versions"]
}

test "it's all done by keyboard" {
  set_time_limit(3m)
  tab = board()
  take_short_ride(tab)
  enter(tab, "Take this one on")
  take_short_ride(tab)
  enter(tab, "Roses")
  enter(tab, css("#rose-2"))
  tab_to(tab, css("[role='tree']"))
  for key in ["home", "enter", "shift+tab", "enter"] { tab.press(key) }
  expect tab.texts(css("h2")) == ["Rose 1"] and story(tab).starts_with("Derek caught it")
  for _ in 0..2 { tab.press("escape") }
  enter(tab, "Remove Rose 1")
  enter(tab, "Remove it")
  expect plaques(tab) == ["Rose 2 2 versions"]
  tab.press("escape")
  expect tab.is_focused("Roses")
}

test "nothing breaks under random use, with roses to open and take on" {
  set_time_limit(5m)
  tab = board()
  take_short_ride(tab)
  take_on(tab)
  take_short_ride(tab)
  tab.click("Roses")
  tab.run_random_steps(40)
}
