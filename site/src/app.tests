import test_tabs { css, open_tab, wait }

with test_tabs

test "the pole starts black with grease, against a blue sky" {
  tab = open_tab("/")
  wait(100ms)
  box = tab.bounding_box(css("canvas"))
  expect tab.color_at(css("canvas"), box.width / 2.0 + 1.0, box.height / 3.0).r < 70
  expect tab.color_at(css("canvas"), box.width / 2.0, 2.0).b > 200
}

test "a prize is drawn where the rules have hung it" {
  tab = open_tab("/")
  wait(100ms)

  // The middle of the television is 86 cm to the left of the pole, and 838 cm up, with a green hill
  // just under it. The 800 pixels
  // show 1,095 cm, from 85 cm below the ground.
  scale = 800.0 / 1095.0
  screen = tab.color_at(css("canvas"), 640.0 - 86.0 * scale, 800.0 - (85.0 + 828.0) * scale)
  expect (screen.r, screen.g, screen.b) == (0x2f, 0x9a, 0x62)
}

test "the base is drawn beside the pole, in his own shirt" {
  tab = open_tab("/")

  // By now Butet has finished climbing over him.
  wait(4s)
  scale = 800.0 / 1095.0
  shirt = tab.color_at(css("canvas"), 640.0 - 50.0 * scale, 800.0 - (85.0 + 88.0) * scale)
  expect (shirt.r, shirt.g, shirt.b) == (0xe8, 0x45, 0x3c)
}
