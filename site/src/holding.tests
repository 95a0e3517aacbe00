// Holding the sun still against the corners.
import test_tabs { BrowserTab, wait }
import ./visitor { board, on_bus }

with test_tabs

const slider = "Swing the sun"

// The sun's brow is pale gold, and the sky is blue. The slider can't be asked, since its thumb
// stays under the pointer whatever the sun does.
fn is_sun_overhead(tab: BrowserTab) -> Bool {
  brow = on_bus(tab, 802.0, 34.0)
  brow.r > 230 and brow.g > 200 and brow.b < 170
}

test "the sun doesn't drift away from a slider that's held still" {
  set_time_limit(2m)
  tab = board()
  tab.click("Start the ride")
  tab.hover(slider)
  tab.pointer_down()
  wait(1s)
  expect is_sun_overhead(tab)
}
