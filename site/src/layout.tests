// Where things are on each screen, in windows of every size.
import test_tabs { BoundingBox, BrowserTab, css, role, wait }
import ./made_up { wordiest_nave }
import ./visitor { board, in_every_window, open_rose, pass_to_three, pick, skip_to_rose, take_on }

with test_tabs

test "on a small phone on its side, the ride can be started without scrolling the bus away" {
  set_time_limit(2m)
  tab = board()
  tab.resize(640, 280)
  start = tab.bounding_box("Start the ride")
  expect start.y + start.height <= 280.0
}

test "in every window, the bus and all its controls are in view together" {
  set_time_limit(5m)
  tab = board()
  if each(false, true) { tab.click("Start the ride") }
  expect_bus_in_every_window(tab)
}

test "in every window, that holds with the words of a tune that was brought from a rose" {
  set_time_limit(5m)
  tab = wordiest_nave()
  open_rose(tab, 1000)
  take_on(tab)
  expect tab.has_text(css(".hint"), "Pressing a pane starts a new tune.")
  expect_bus_in_every_window(tab)
}

fn expect_bus_in_every_window(tab: BrowserTab) {
  in_every_window(tab, (width, height) => {
    parts = tab.bounding_boxes(css("canvas, .narration, .panes, input, .buttons button"))
    for at, part in parts {
      expect part.x >= 0.0 and part.x + part.width <= width
      expect part.y >= 0.0 and part.y + part.height <= height
      expect not parts[..at].any(other => other.overlaps(part))
    }

    expect parts[0].height >= height / 3.0 and parts[1].width >= 160.0
  })
}

test "in every window, the rose is at least half as large as would fit" {
  set_time_limit(5m)
  tab = board()
  tab.click("Start the ride")
  tab.click("Skip to the terminus")
  wait(2500ms)
  in_every_window(tab, (width, height) => {
    picture = tab.bounding_box(css("canvas"))
    expect min(picture.width, picture.height) >= min(width, height) / 2.0
    expect not tab.overflows_horizontally(css(".terminus"))
  })
}

fn expect_heading_in_view(tab: BrowserTab) {
  (panel, heading) = (tab.bounding_box(css(".terminus")), tab.bounding_box(css("header")))
  expect heading.y >= panel.y and heading.y + heading.height <= panel.y + panel.height
}

test "on a phone on its side, a ride left to itself ends with the heading and tally in view" {
  set_time_limit(3m)
  tab = board()
  tab.resize(844, 390)
  tab.click("Start the ride")
  wait(80s)
  expect tab.texts(css("header"))
    == ["All change One jingle got on, and 12 got off. The furthest is 4 hops from the original."]
  expect_heading_in_view(tab)
}

test "the panel opens at its top in any small window, and then stays where it's scrolled to" {
  set_time_limit(2m)
  (width, height) = each((844, 390), (660, 300), (390, 640), (320, 568))
  tab = pass_to_three()
  tab.click("Skip to the terminus")
  tab.resize(width, height)
  while not tab.is_visible(css(".terminus")) { wait(250ms) }
  for _ in 0..4 {
    expect_heading_in_view(tab)
    wait(250ms)
  }

  expect tab.texts(css("[aria-selected='true']")) == ["Pearl at → duck"]
  tab.scroll_by(css("header"), 0.0, 60.0)
  wait(2s)
  expect tab.bounding_box(css("header")).y < tab.bounding_box(css(".terminus")).y
}

// Whether the terminus's heading, tally, countdown and Stay are all wholly in a window of this
// size.
fn is_warning_in_view(tab: BrowserTab, width: F64, height: F64) -> Bool {
  if not tab.is_visible("Stay") { return false }
  panel = tab.bounding_box(css(".terminus"))
  [css("h2"), css("header p"), role(:timer), "Stay"].all(target => {
    box = tab.bounding_box(target)
    box.x >= panel.x
      and box.y >= panel.y
      and box.x + box.width <= min(width, panel.x + panel.width)
      and box.y + box.height <= min(height, panel.y + panel.height)
  })
}

test "in a short window, the countdown and Stay are in view, and Stay keeps the rose" {
  set_time_limit(3m)
  (width, height) = each((320, 480), (320, 320), (560, 240))
  tab = board()
  tab.resize(width, height)
  tab.click("Start the ride")
  wait(20s)
  skip_to_rose(tab)
  expect is_warning_in_view(tab, F64(width), F64(height))
  tab.click("Stay")
  wait(40s)
  expect tab.name_of(css("canvas")).starts_with("A rose window")
}

test "in every window, the heading, the tally, the countdown and Stay are in view together" {
  set_time_limit(5m)
  tab = board()
  tab.click("Start the ride")

  // This gives the longer kind of tally.
  wait(3s)
  tab.click("Skip to the terminus")
  wait(2500ms)
  expect tab.has_text(css("header"), "from the original")
  in_every_window(tab, (width, height) => { expect is_warning_in_view(tab, width, height) })
}

test "however small the window, a ride begins by itself just when its warning was in view" {
  set_time_limit(5m)
  (width, height) = each((320, 320), (560, 240), (240, 240), (320, 200), (700, 90), (130, 500))
  tab = board()
  tab.click("Start the ride")
  wait(3s)
  tab.click("Skip to the terminus")
  tab.resize(width, height)
  while not tab.is_visible(css(".terminus")) { wait(250ms) }
  was_warned = is_warning_in_view(tab, F64(width), F64(height))
  wait(31s)
  expect tab.is_visible(css(".terminus")) == not was_warned
}

fn are_in_view(boxes: [BoundingBox], width: F64, height: F64) -> Bool {
  boxes.all(box => {
    box.x >= 0.0 and box.y >= 0.0 and box.x + box.width <= width and box.y + box.height <= height
  })
}

test "with the longest tally, the warning is still in view, and on a phone so are the buttons" {
  set_time_limit(5m)
  tab = wordiest_nave()
  open_rose(tab, 1000)
  take_on(tab)
  tab.click("Start the ride")
  wait(25s)
  tab.click("Skip to the terminus")
  wait(2500ms)
  expect tab.has_text(css("header"), "That's 10,005 hops in all, over 990 rides.")
  expect tab.is_disabled("Take this one on")
  for width in [390, 1280] {
    tab.resize(width, 800)
    buttons = tab.bounding_boxes(css(".buttons button"))
    expect buttons.size == 5 and are_in_view(buttons, F64(width), 800.0)
  }

  in_every_window(tab, (width, height) => {
    expect is_warning_in_view(tab, width, height)
    expect not tab.overflows_horizontally(css(".terminus"))
  })
}

test "in every window, the nave and an opened rose fit across, and have Back in view" {
  set_time_limit(5m)
  tab = wordiest_nave()
  panel = each(css(".nave"), css(".terminus"))
  if panel == css(".terminus") {
    open_rose(tab, 1000)
    pick(tab, "Cuthbert")
  }

  in_every_window(tab, (width, height) => {
    expect are_in_view(tab.bounding_boxes(css("h2, .back, header p")), width, height)
    expect not tab.overflows_horizontally(panel)
    picture = tab.bounding_box(css("#picture"))
    expect min(picture.width, picture.height) >= min(width, height) / 2.0
  })
}

test "in every window, each rose's Pin is beside its Remove, and no button overlaps another" {
  set_time_limit(5m)
  tab = wordiest_nave()
  tab.set_storage_full(true)
  for number in 989..=999 { tab.click("Pin Rose {number}") }
  in_every_window(tab, (_, _) => {
    buttons = tab.bounding_boxes(css("button"))
    for at, button in buttons {
      expect not buttons[..at].any(other => other.overlaps(button))
    }

    choices = tab.bounding_boxes(css(".choices button"))
    expect choices.size == 24 and choices.all(box => box.width >= 24.0 and box.height >= 24.0)
    expect choices.chunks(2).all(pair => pair[0].y == pair[1].y)
    expect not tab.overflows_horizontally(css(".nave"))
  })
}
