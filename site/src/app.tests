import test_tabs { css, open_tab, wait }
import ./visitor { board, brightness, drag_sun_to, is_glass, on_bus }

with test_tabs

test "a red bus stands under a blue sky" {
  tab = open_tab("/")
  wait(100ms)
  sky = tab.color_at(css("canvas"), 900.0, 15.0)
  roof = tab.color_at(css("canvas"), 1000.0, 115.0)
  expect sky.b > sky.r and roof.r > roof.b
}

test "dragging the sun lays the patch on the next passenger, who then grows a halo" {
  tab = board()
  expect brightness(on_bus(tab, 660.0, 212.0)) < 120
  drag_sun_to(tab, 58.0, 268.0)
  wait(750ms)

  // The patch's lower right pane is the tune's last, which is ruby, and its upper right is emerald.
  expect is_glass(on_bus(tab, 681.0, 310.0), :ruby)
    and is_glass(on_bus(tab, 681.0, 226.0), :emerald)
  wait(1s)
  drag_sun_to(tab, 234.0, 58.0)
  wait(3s)
  expect brightness(on_bus(tab, 660.0, 212.0)) > 200
}
