import test_tabs { BoundingBox, BrowserTab, css, role, wait }
import ./made_up { wordiest_nave }
import ./rules/point { Point }
import ./viewport
import ./visitor { board, is_warning_in_view, open_rose, pick, take_on }

with test_tabs

test "the bell's tooltip leaves the slider and the panes clear on a phone on its side" {
  set_time_limit(2m)
  tab = board()
  tab.resize(844, 390)
  tab.click("Start the ride")
  wait(2s)
  expect tab.texts(role(:tooltip)) == ["Change four passengers B"]
  tip = tab.bounding_box(role(:tooltip))
  expect not tab.bounding_boxes(css(".sun, .panes")).any(box => box.overlaps(tip))
}

test "on a phone, nothing lies over the hint when the mouse is left on the bell" {
  set_time_limit(2m)
  tab = board()
  tab.resize(390, 800)
  tab.click("Start the ride")
  wait(2s)
  parts = tab.bounding_boxes(css(".story, .hint, .panes, input, button"))
  tips = if tab.is_visible(role(:tooltip)) { tab.bounding_boxes(role(:tooltip)) } else { [] }
  expect tips.filter(tip => parts.any(part => part.overlaps(tip))) == []
}

// Only a sill that's one row of parts has nothing but the road above its controls.
fn has_room_for_tips(tab: BrowserTab) -> Bool {
  window = tab.bounding_box(css("main"))
  if window.height < 360.0 { return false }
  tab.is_visible(css(".terminus"))
    or window.width >= (if window.height > 480.0 { 951.0 } else { 760.0 })
}

// The bus's words and its painted bell are all above this.
fn top_of_road(tab: BrowserTab) -> F64 {
  canvas = tab.bounding_box(css("canvas"))
  pixels = Point(canvas.width, canvas.height)
  seen = viewport.of_bus(pixels)
  (viewport.plan_for(pixels).bus_floor() + 10.0 - seen.area.top) * seen.scale
}

// A tooltip that shows covers no words and no control, and is near its owner.
fn expect_tip_clear(tab: BrowserTab, owner: BoundingBox) {
  if not tab.is_visible(role(:tooltip)) {
    expect not has_room_for_tips(tab)
    return
  }

  tip = tab.bounding_box(role(:tooltip))
  parts = tab.bounding_boxes(css("h2, p, .panes, button, input, [role='tree']"))
  expect parts.filter(box => box.overlaps(tip)) == []
  expect tip.y >= (if tab.is_visible(css(".sill")) { top_of_road(tab) } else { 0.0 })
  expect (owner.y - tip.y).abs() <= 80.0
}

fn expect_tips_clear(tab: BrowserTab, count: Int) {
  owners = tab.bounding_boxes(css("[data-tip]"))
  expect owners.size == count
  for owner in owners {
    tab.hover(css("canvas"))
    wait(500ms)
    tab.point_at(css("main"), owner.x + owner.width / 2.0, owner.y + owner.height / 2.0)
    wait(500ms)
    expect_tip_clear(tab, owner)
  }
}

test "no tooltip covers any words or control, in any of the page's layouts" {
  set_time_limit(2m)
  (width, height) = each(
    (1280, 800),
    (1000, 700),
    (951, 481),
    (800, 1000),
    (390, 800),
    (844, 390),
    (760, 360),
    (660, 360),
    (568, 320),
    (360, 330),
  )
  tab = board()
  tab.resize(width, height)
  expect_tips_clear(tab, 2)
  tab.click("Start the ride")
  expect_tips_clear(tab, 3)
  tab.click("Skip to the terminus")
  wait(2500ms)

  // A short panel has to be scrolled to its buttons.
  tab.hover("Sound")
  expect_tips_clear(tab, 1)
}

test "on a small phone on its side, the ride can be started without scrolling the bus away" {
  set_time_limit(2m)
  tab = board()
  tab.resize(640, 280)
  start = tab.bounding_box("Start the ride")
  expect start.y + start.height <= 280.0
}

// These are on both sides of each size at which the sill is rearranged.
const widths = [320, 412, 559, 560, 640, 641, 759, 760, 950, 951, 1101]
const heights = [240, 320, 400, 480, 481, 800]

fn in_every_window(tab: BrowserTab, check: fn(F64, F64)) {
  for width in widths {
    for height in heights {
      if width < 560 and height < 320 { continue }
      tab.resize(width, height)
      check(F64(width), F64(height))
    }
  }
}

test "in every window, the bus and all its controls are in view together" {
  set_time_limit(5m)
  tab = board()
  if each(false, true) { tab.click("Start the ride") }
  expect_bus_in_every_window(tab)
}

test "in every window, that holds with the words of a tune that was brought from a rose" {
  set_time_limit(5m)
  tab = wordiest_nave()
  open_rose(tab, 1000)
  take_on(tab)
  expect tab.has_text(css(".hint"), "Pressing a pane starts a new tune.")
  expect_bus_in_every_window(tab)
}

fn expect_bus_in_every_window(tab: BrowserTab) {
  in_every_window(tab, (width, height) => {
    parts = tab.bounding_boxes(css("canvas, .narration, .panes, input, .buttons button"))
    for at, part in parts {
      expect part.x >= 0.0 and part.x + part.width <= width
      expect part.y >= 0.0 and part.y + part.height <= height
      expect not parts[..at].any(other => other.overlaps(part))
    }

    expect parts[0].height >= height / 3.0 and parts[1].width >= 160.0
  })
}

test "in every window, the sill's tooltips cover no words and no control" {
  set_time_limit(5m)
  owner = each("Swing the sun", "Sound", css(".primary"))
  tab = board()
  tab.press_in("Start the ride", "enter")
  tab.press_in(owner, "shift")
  tab.press("tab")
  tab.press("shift+tab")
  wait(500ms)
  in_every_window(tab, (_, _) => expect_tip_clear(tab, tab.bounding_box(owner)))
}

test "in every window, the rose is at least half as large as would fit" {
  set_time_limit(5m)
  tab = board()
  tab.click("Start the ride")
  tab.click("Skip to the terminus")
  wait(2500ms)
  in_every_window(tab, (width, height) => {
    picture = tab.bounding_box(css("canvas"))
    expect min(picture.width, picture.height) >= min(width, height) / 2.0
    expect not tab.overflows_horizontally(css(".terminus"))
  })
}

test "in every window, the heading, the tally, the countdown and Stay are in view together" {
  set_time_limit(5m)
  tab = board()
  tab.click("Start the ride")

  // This gives the longer kind of tally.
  wait(3s)
  tab.click("Skip to the terminus")
  wait(2500ms)
  expect tab.has_text(css("header"), "from the original")
  in_every_window(tab, (width, height) => { expect is_warning_in_view(tab, width, height) })
}

test "however small the window, a ride begins by itself just when its warning was in view" {
  set_time_limit(5m)
  (width, height) = each((320, 320), (560, 240), (240, 240), (320, 200), (700, 90), (130, 500))
  tab = board()
  tab.click("Start the ride")
  wait(3s)
  tab.click("Skip to the terminus")
  tab.resize(width, height)
  while not tab.is_visible(css(".terminus")) { wait(250ms) }
  was_warned = is_warning_in_view(tab, F64(width), F64(height))
  wait(31s)
  expect tab.is_visible(css(".terminus")) == not was_warned
}

fn are_in_view(boxes: [BoundingBox], width: F64, height: F64) -> Bool {
  boxes.all(box => {
    box.x >= 0.0 and box.y >= 0.0 and box.x + box.width <= width and box.y + box.height <= height
  })
}

test "with the longest tally, the warning is still in view, and on a phone so are the buttons" {
  set_time_limit(5m)
  tab = wordiest_nave()
  open_rose(tab, 1000)
  take_on(tab)
  tab.click("Start the ride")
  wait(25s)
  tab.click("Skip to the terminus")
  wait(2500ms)
  expect tab.has_text(css("header"), "That's 10,005 hops in all, over 990 rides.")
  expect tab.is_disabled("Take this one on")
  for width in [390, 1280] {
    tab.resize(width, 800)
    buttons = tab.bounding_boxes(css(".buttons button"))
    expect buttons.size == 5 and are_in_view(buttons, F64(width), 800.0)
  }

  in_every_window(tab, (width, height) => {
    expect is_warning_in_view(tab, width, height)
    expect not tab.overflows_horizontally(css(".terminus"))
  })
}

test "in every window, the nave and an opened rose fit across, and have Back in view" {
  set_time_limit(5m)
  tab = wordiest_nave()
  panel = each(css(".nave"), css(".terminus"))
  if panel == css(".terminus") {
    open_rose(tab, 1000)
    pick(tab, "Cuthbert")
  }

  in_every_window(tab, (width, height) => {
    expect are_in_view(tab.bounding_boxes(css("h2, .back, header p")), width, height)
    expect not tab.overflows_horizontally(panel)
    picture = tab.bounding_box(css("#picture"))
    expect min(picture.width, picture.height) >= min(width, height) / 2.0
  })
}

test "in every window, each rose's Pin is beside its Remove, and no button overlaps another" {
  set_time_limit(5m)
  tab = wordiest_nave()
  tab.set_storage_full(true)
  for number in 989..=999 { tab.click("Pin Rose {number}") }
  in_every_window(tab, (_, _) => {
    buttons = tab.bounding_boxes(css("button"))
    for at, button in buttons {
      expect not buttons[..at].any(other => other.overlaps(button))
    }

    choices = tab.bounding_boxes(css(".choices button"))
    expect choices.size == 24 and choices.all(box => box.width >= 24.0 and box.height >= 24.0)
    expect choices.chunks(2).all(pair => pair[0].y == pair[1].y)
    expect not tab.overflows_horizontally(css(".nave"))
  })
}

test "an opened rose's tooltip covers no words or control" {
  set_time_limit(2m)
  (width, height) = each((1280, 800), (390, 800), (844, 390))
  tab = wordiest_nave()
  tab.resize(width, height)
  open_rose(tab, 1000)
  tab.hover("Sound")
  expect_tips_clear(tab, 1)
}
