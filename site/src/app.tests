import test_tabs { css, open_tab, wait }

with test_tabs

test "the pole starts black with grease, against a blue sky" {
  tab = open_tab("/")
  wait(100ms)
  box = tab.bounding_box(css("canvas"))
  expect tab.color_at(css("canvas"), box.width / 2.0 + 1.0, box.height / 3.0).r < 70
  expect tab.color_at(css("canvas"), box.width / 2.0, 2.0).b > 200
}
