// Steps that the page's tests share.
import test_tabs { BrowserTab, css, open_tab, wait }

// A round on the first pole. Few frames are drawn, so that minutes of play pass quickly.
pub fn start_round() -> BrowserTab {
  tab = open_tab("/")
  tab.set_frame_rate(5)
  tab.click("Start climbing")
  tab
}

// Sends each friend up in turn, and waits until they're bracing at the top.
pub fn stack_up(tab: BrowserTab, names: [Str]) {
  for name in names {
    tab.click("Climb, {name}")
    while not is_on(tab, "Brace, {name}") { wait(400ms) }
  }
}

// They're still wiping afterward.
pub fn stack_and_wipe(tab: BrowserTab, name: Str, time: Duration) {
  stack_up(tab, [name])
  tab.click("Wipe, {name}")
  wait(time)
}

// Presses the button that's lit, if just one is, and waits a second.
pub fn follow_tip(tab: BrowserTab) {
  if tab.count(css(".advised")) == 1 { tab.click(css(".advised")) }
  wait(1s)
}

pub fn call_it_a_day(tab: BrowserTab) {
  tab.click("Call it a day")
  tab.click("Take the photo")
}

pub fn is_on(tab: BrowserTab, button: Str) -> Bool {
  tab.attribute(button, "aria-pressed") == "true"
}

pub fn text_of(tab: BrowserTab, selector: Str) -> Text { tab.texts(css(selector)).join(" ") }

pub fn meter(tab: BrowserTab, id: Str, label: Str) -> Int {
  value = tab.attribute(css("#{id} [aria-label={label}]"), "aria-valuenow")
  value?.to_int() else panic("no meter")
}

// The pixel that's `x` centimeters to the right of the first pole, and `y` above the ground.
pub fn pixel_of(tab: BrowserTab, x: F64, y: F64) -> (F64, F64) {
  // The canvas's height shows 795 cm, from 85 cm below the ground.
  box = tab.bounding_box(css("#scene"))
  scale = box.height / 795.0
  (box.width / 2.0 + x * scale, box.height - (85.0 + y) * scale)
}

pub fn color_in_scene(tab: BrowserTab, x: F64, y: F64) -> Int {
  (left, top) = pixel_of(tab, x, y)
  color = tab.color_at(css("#scene"), left, top)
  (color.r << 16) | (color.g << 8) | color.b
}

// Bambang braces under Butet and Agus, who have wiped and are resting, so he bears 144 kg.
pub fn load_the_base(tab: BrowserTab) {
  stack_up(tab, ["Bambang"])
  for name in ["Butet", "Agus"] {
    stack_and_wipe(tab, name, 5s)
    tab.click("Rest, {name}")
  }
}
