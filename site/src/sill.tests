import test_tabs { BrowserTab, css, role, wait }
import ./visitor { board }

with test_tabs

test "the bell's tooltip leaves the slider and the panes clear on a phone" {
  set_time_limit(2m)
  (width, height) = each((390, 800), (844, 390))
  tab = board()
  tab.resize(width, height)
  tab.click("Start the ride")
  wait(2s)
  expect tab.texts(role(:tooltip)) == ["Change four passengers B"]
  tip = tab.bounding_box(role(:tooltip))
  expect not tab.bounding_boxes(css(".sun, .panes")).any(box => box.overlaps(tip))
}
