import test_tabs { BrowserTab, css, wait }
import /site/src/helpers { color_in_scene, is_on, load_the_base, pixel_of, stack_up, start_round }

with test_tabs

const butet_shirt = 0xf59a23
const kettle_body = 0xf2b632

fn redness(color: Int) -> Int { color >> 16 }

test "the pole is pale where it has been wiped, and still black above that" {
  set_time_limit(2m)
  tab = start_round()
  stack_up(tab, ["Bambang", "Butet"])
  expect redness(color_in_scene(tab, 2.0, 325.0)) < 80
  tab.click("Wipe, Butet")
  wait(10s)
  tab.click("Brace, Butet")
  wait(1s)
  expect redness(color_in_scene(tab, 2.0, 325.0)) > 170
  expect redness(color_in_scene(tab, 2.0, 400.0)) < 80
}

test "a friend is drawn on the shoulders that the rules have put her on" {
  tab = start_round()
  stack_up(tab, ["Bambang"])
  expect color_in_scene(tab, -49.0, 230.0) != butet_shirt
  stack_up(tab, ["Butet"])
  wait(1s)
  expect color_in_scene(tab, -49.0, 230.0) == butet_shirt
}

test "a prize hangs where the rules say, until it's taken" {
  set_time_limit(2m)
  tab = start_round()
  stack_up(tab, ["Bambang", "Butet", "Agus"])
  expect color_in_scene(tab, 72.0, 470.0) == kettle_body
  tab.click("Grab, Agus")
  wait(5s)
  expect color_in_scene(tab, 72.0, 470.0) != kettle_body
}

test "the base's bar is filled as far as his load is of his strength" {
  tab = start_round()
  stack_up(tab, ["Bambang", "Butet"])
  tab.click("Rest, Butet")
  wait(1s)

  // 76 kg of about 258 fills 27 of the bar's 92 pixels, which start 30 cm from the pole.
  expect color_in_scene(tab, 30.0 + 23.0, 129.5) == 0x8fd482
  expect color_in_scene(tab, 30.0 + 31.0, 129.5) == 0xfffaf0
}

test "two anchors stand to either side of the base, and each of the three has a bar" {
  set_time_limit(2m)
  tab = start_round()
  load_the_base(tab)
  tab.click("Anchor, Wayan")
  wait(1s)
  tab.click("Anchor, Ujang")
  wait(2s)
  shirts = [(-118.0, 58.0), (-45.0, 84.0), (50.0, 68.0)]
  expect shirts.map(((x, y)) => color_in_scene(tab, x, y)) == [0xffd93b, 0xe8453c, 0x3b9be8]

  // The bars start 100 pixels apart, and each is a little under a third full.
  for start in [-179.0, -79.0, 21.0] {
    expect color_in_scene(tab, start + 22.0, -18.5) == 0x8fd482
    expect color_in_scene(tab, start + 36.0, -18.5) == 0xfffaf0
  }
}

test "an anchor has a bar even when there's nothing to bear" {
  tab = start_round()
  stack_up(tab, ["Bambang"])
  expect color_in_scene(tab, 57.0, -18.5) != 0xfffaf0
  tab.click("Anchor, Wayan")
  wait(2s)
  expect color_in_scene(tab, 57.0, -18.5) == 0xfffaf0
}

fn click_in_scene(tab: BrowserTab, x: F64, y: F64) {
  (left, top) = pixel_of(tab, x, y)
  tab.point_at(css("#scene"), left, top)
  tab.pointer_down()
  tab.pointer_up()
}

test "a click on a friend selects them, wherever they've got to, and a click on the sky doesn't" {
  tab = start_round()
  stack_up(tab, ["Butet", "Agus"])
  expect tab.name_of(css("#scene")) == "A tower at a greased pole. From the ground up: Butet, Agus"
  click_in_scene(tab, 236.0, 100.0)
  expect is_on(tab, "Select Dewi")
  click_in_scene(tab, -33.0, 100.0)
  expect is_on(tab, "Select Butet")
  click_in_scene(tab, 250.0, 500.0)
  expect is_on(tab, "Select Butet")
}

// How many of a few points across Butet's belly are still the color of her shirt.
fn clean_spots(tab: BrowserTab) -> Int {
  spots = [(-46.0, 228.0), (-44.0, 236.0), (-33.0, 224.0), (-22.0, 228.0), (-40.0, 222.0)]
  spots.count(((x, y)) => color_in_scene(tab, x, y) == butet_shirt)
}

test "a shirt that has wiped the pole is stained" {
  set_time_limit(2m)
  tab = start_round()
  stack_up(tab, ["Bambang", "Butet"])
  wait(1s)
  before = clean_spots(tab)
  tab.click("Wipe, Butet")
  wait(8s)
  tab.click("Brace, Butet")
  wait(1s)
  expect before >= 4 and clean_spots(tab) < before
}
