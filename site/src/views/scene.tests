import test_tabs { wait }
import /site/src/helpers { color_in_scene, stack_up, start_round }

with test_tabs

const butet_shirt = 0xf59a23
const kettle_body = 0xf2b632

fn redness(color: Int) -> Int { color >> 16 }

test "the pole is pale where it has been wiped, and still black above that" {
  tab = start_round()
  stack_up(tab, ["Bambang", "Butet"])
  expect redness(color_in_scene(tab, 2.0, 325.0)) < 80
  tab.click("Wipe, Butet")
  wait(10s)
  tab.click("Brace, Butet")
  wait(1s)
  expect redness(color_in_scene(tab, 2.0, 325.0)) > 170
  expect redness(color_in_scene(tab, 2.0, 400.0)) < 80
}

test "a friend is drawn on the shoulders that the rules have put her on" {
  tab = start_round()
  stack_up(tab, ["Bambang"])
  expect color_in_scene(tab, -49.0, 230.0) != butet_shirt
  stack_up(tab, ["Butet"])
  wait(1s)
  expect color_in_scene(tab, -49.0, 230.0) == butet_shirt
}

test "a prize hangs where the rules say, until it's taken" {
  tab = start_round()
  stack_up(tab, ["Bambang", "Butet", "Agus"])
  expect color_in_scene(tab, 72.0, 470.0) == kettle_body
  tab.click("Grab, Agus")
  wait(5s)
  expect color_in_scene(tab, 72.0, 470.0) != kettle_body
}
