// The bus and its controls, from the depot to the end of the road.
import test_tabs { css, open_tab, wait }
import ./painted { brightness, halo_of, is_glass, on_bus }
import ./visitor { board, drag_sun_to, notes, point_at_bus, story, words }

with test_tabs

test "a red bus stands under a blue sky" {
  set_time_limit(2m)
  tab = open_tab("/")
  wait(100ms)
  sky = tab.color_at(css("canvas"), 900.0, 15.0)
  roof = tab.color_at(css("canvas"), 1000.0, 115.0)
  expect sky.b > sky.r and roof.r > roof.b
}

test "dragging the sun lays the patch on the next passenger, who then grows a halo" {
  set_time_limit(2m)
  tab = board()
  expect brightness(on_bus(tab, 660.0, 212.0)) < 120
  drag_sun_to(tab, 58.0, 268.0)
  wait(750ms)

  // The patch's lower right pane is the tune's last, which is ruby, and its upper right is emerald.
  expect is_glass(on_bus(tab, 681.0, 310.0), :ruby)
    and is_glass(on_bus(tab, 681.0, 226.0), :emerald)
  wait(1s)
  drag_sun_to(tab, 234.0, 58.0)
  wait(3s)
  expect brightness(on_bus(tab, 660.0, 212.0)) > 200
}

test "the opening panes are set by button, by key or on the halo itself" {
  set_time_limit(2m)
  tab = board()
  expect notes(tab) == "do′ sol la mi fa sol re do"
  tab.click("Pane 1, Sleep: pink")
  tab.press_in("Pane 4, saint: gold", "down")
  point_at_bus(tab, 506.0, 282.0)
  tab.pointer_down()
  tab.pointer_up()
  wait(1s)
  expect notes(tab) == "do sol la re fa sol re re"
  expect halo_of(tab, 1)
    == [:ruby, :turquoise, :sapphire, :amber, :emerald, :turquoise, :amber, :amber]
  expect tab.value("Swing the sun") == "30"
  tab.click("Shuffle")
  expect notes(tab) != "do sol la re fa sol re re"
}

test "the first catch is told, stains one pane the color of the coat, and fixes the opening" {
  set_time_limit(2m)
  tab = board()
  expect story(tab) == "Nadia of the Milk is humming a mattress ad."
  tab.type("Swing the sun", "22")
  wait(750ms)
  expect tab.name_of(css("canvas")) == "A stained glass bus at The Depot. Humming: Nadia."
  wait(500ms)
  expect tab.name_of(css("canvas")) == "A stained glass bus at Bolster Lane. Humming: Nadia, Pavel."
  expect story(tab) == "Pavel caught it from Nadia: “a” became “cheese”, in turquoise."
  expect words(tab) == "Sleep like cheese saint at Mat tress Dave’s"
  expect tab.is_disabled("Pane 1, Sleep: pink")
  wait(5s)
  expect halo_of(tab, 2)
    == [:pink, :turquoise, :turquoise, :gold, :emerald, :turquoise, :amber, :ruby]
}

test "the bell takes off those who have hummed the longest, and their halos with them" {
  set_time_limit(2m)
  tab = board()
  point_at_bus(tab, 58.0, 268.0)
  tab.pointer_down()
  wait(5s)
  expect tab.name_of(css("canvas")).ends_with("Humming: Nadia, Pavel, Omar, Aidan, Bridget.")
  expect brightness(on_bus(tab, 460.0, 212.0)) > 200
  tab.pointer_up()
  tab.click("Ring the bell")
  wait(2s)
  expect tab.is_visible("Bus stopping")
  expect tab.is_visible("Four get off, and four fresh pairs of ears get on.")
  expect tab.name_of(css("canvas")).ends_with("Humming: Pavel, Omar, Aidan, Bridget.")
  expect brightness(on_bus(tab, 460.0, 212.0)) < 120
  wait(750ms)
  expect tab.is_visible("Ring the bell")
}

test "the painted bell rings too, and pulling it again during the stop does nothing" {
  set_time_limit(2m)
  tab = board()
  point_at_bus(tab, 1408.0, 280.0)
  for _ in 0..2 {
    tab.pointer_down()
    tab.pointer_up()
    wait(1s)
    expect tab.is_visible("Bus stopping")
  }

  wait(1s)
  expect tab.is_visible("Ring the bell")
}

test "the keys swing the sun, ring the bell and turn off the sound" {
  set_time_limit(2m)
  tab = board()
  tab.key_down("right")
  tab.key_repeat("right")
  tab.key_up("right")
  expect tab.value("Swing the sun") == "32"
  tab.press_in("Swing the sun", "left")
  expect tab.value("Swing the sun") == "31"
  tab.press("b")
  wait(500ms)
  expect tab.is_visible("Bus stopping")
  tab.press("m")
  expect tab.attribute("Sound", "aria-pressed") == "false"
  tab.click("Sound")
  expect tab.attribute("Sound", "aria-pressed") == "true"
}

test "turning to a phone's shape keeps the ride, and the light follows the four-decker's seats" {
  set_time_limit(2m)
  tab = board()
  tab.click("Pane 1, Sleep: pink")
  tab.resize(390, 800)
  tab.type("Swing the sun", "46")
  wait(1500ms)

  // Aidan is three seats along on the double-decker, and here he's straight below.
  expect story(tab).starts_with("Aidan caught it from Nadia") and notes(tab).starts_with("do ")
  expect not tab.overflows_horizontally(css("html"))
}

test "nothing breaks under random use" {
  set_time_limit(3m)
  board().run_random_steps(40)
}
