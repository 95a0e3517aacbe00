// A tooltip covers no words and no control, on any screen.
import test_tabs { BoundingBox, BrowserTab, css, role, wait }
import ./made_up { wordiest_nave }
import ./rules/point { Point }
import ./viewport
import ./visitor { board, in_every_window, open_rose }

with test_tabs

test "the bell's tooltip leaves the slider and the panes clear on a phone on its side" {
  set_time_limit(2m)
  tab = board()
  tab.resize(844, 390)
  tab.click("Start the ride")
  wait(2s)
  expect tab.texts(role(:tooltip)) == ["Change four passengers B"]
  tip = tab.bounding_box(role(:tooltip))
  expect not tab.bounding_boxes(css(".sun, .panes")).any(box => box.overlaps(tip))
}

test "on a phone, nothing lies over the hint when the mouse is left on the bell" {
  set_time_limit(2m)
  tab = board()
  tab.resize(390, 800)
  tab.click("Start the ride")
  wait(2s)
  parts = tab.bounding_boxes(css(".story, .hint, .panes, input, button"))
  tips = if tab.is_visible(role(:tooltip)) { tab.bounding_boxes(role(:tooltip)) } else { [] }
  expect tips.filter(tip => parts.any(part => part.overlaps(tip))) == []
}

// Only a sill that's one row of parts has nothing but the road above its controls.
fn has_room_for_tips(tab: BrowserTab) -> Bool {
  window = tab.bounding_box(css("main"))
  if window.height < 360.0 { return false }
  tab.is_visible(css(".terminus"))
    or window.width >= (if window.height > 480.0 { 951.0 } else { 760.0 })
}

// The bus's words and its painted bell are all above this.
fn top_of_road(tab: BrowserTab) -> F64 {
  canvas = tab.bounding_box(css("canvas"))
  pixels = Point(canvas.width, canvas.height)
  seen = viewport.of_bus(pixels)
  (viewport.plan_for(pixels).bus_floor() + 10.0 - seen.area.top) * seen.scale
}

// A tooltip that shows covers no words and no control, and is near its owner.
fn expect_tip_clear(tab: BrowserTab, owner: BoundingBox) {
  if not tab.is_visible(role(:tooltip)) {
    expect not has_room_for_tips(tab)
    return
  }

  tip = tab.bounding_box(role(:tooltip))
  parts = tab.bounding_boxes(css("h2, p, .panes, button, input, [role='tree']"))
  expect parts.filter(box => box.overlaps(tip)) == []
  expect tip.y >= (if tab.is_visible(css(".sill")) { top_of_road(tab) } else { 0.0 })
  expect (owner.y - tip.y).abs() <= 80.0
}

fn expect_tips_clear(tab: BrowserTab, count: Int) {
  owners = tab.bounding_boxes(css("[data-tip]"))
  expect owners.size == count
  for owner in owners {
    tab.hover(css("canvas"))
    wait(500ms)
    tab.point_at(css("main"), owner.x + owner.width / 2.0, owner.y + owner.height / 2.0)
    wait(500ms)
    expect_tip_clear(tab, owner)
  }
}

test "no tooltip covers any words or control, in any of the page's layouts" {
  set_time_limit(2m)
  (width, height) = each(
    (1280, 800),
    (1000, 700),
    (951, 481),
    (800, 1000),
    (390, 800),
    (844, 390),
    (760, 360),
    (660, 360),
    (568, 320),
    (360, 330),
  )
  tab = board()
  tab.resize(width, height)
  expect_tips_clear(tab, 2)
  tab.click("Start the ride")
  expect_tips_clear(tab, 3)
  tab.click("Skip to the terminus")
  wait(2500ms)

  // A short panel has to be scrolled to its buttons.
  tab.hover("Sound")
  expect_tips_clear(tab, 1)
}

test "in every window, the sill's tooltips cover no words and no control" {
  set_time_limit(5m)
  owner = each("Swing the sun", "Sound", css(".primary"))
  tab = board()
  tab.press_in("Start the ride", "enter")
  tab.press_in(owner, "shift")
  tab.press("tab")
  tab.press("shift+tab")
  wait(500ms)
  in_every_window(tab, (_, _) => expect_tip_clear(tab, tab.bounding_box(owner)))
}

test "an opened rose's tooltip covers no words or control" {
  set_time_limit(2m)
  (width, height) = each((1280, 800), (390, 800), (844, 390))
  tab = wordiest_nave()
  tab.resize(width, height)
  open_rose(tab, 1000)
  tab.hover("Sound")
  expect_tips_clear(tab, 1)
}
