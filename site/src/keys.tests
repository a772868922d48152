import test_tabs { css, open_tab, wait }
import ./helpers { is_on, stack_up, start_round, text_of }

with test_tabs

test "no two orders share a key" {
  expect Set.of(Command.all.map(command => key_of(command))).size == Command.all.size
}

test "a number picks a friend, and a letter gives them an order" {
  tab = start_round()
  tab.press("2")
  tab.press("c")
  wait(1500ms)
  expect is_on(tab, "Brace, Butet") and is_on(tab, "Rest, Bambang")
  tab.press("w")
  expect is_on(tab, "Wipe, Butet")

  // Nothing is in reach, so she goes on wiping.
  tab.press("g")
  expect is_on(tab, "Wipe, Butet")
}

test "A anchors, once there's a base, and a second press changes nothing" {
  tab = start_round()
  expect Friend.all.all(friend => tab.is_disabled("Anchor, {friend.title}"))
  stack_up(tab, ["Bambang"])
  expect Friend.all.filter(friend => tab.is_disabled("Anchor, {friend.title}")) == [:bambang]
  tab.press("4")
  tab.press("a")
  wait(1s)
  tab.press("p")
  expect text_of(tab, "#wayan small") == "60 kg, anchoring"
  expect text_of(tab, "#wayan .force") == "Load 0/145"
  before = tab.screen()
  tab.press("a")
  expect tab.screen() == before
}

test "the help explains Anchor, and that no stripes isn't a promise" {
  tab = start_round()
  tab.press("?")
  expect tab.has_text(css(".help dl"), "shore up the base and take a share of the load")
  expect tab.has_text(css(".help"), "an order with no stripes can still end in a fall")
}

test "holding P pauses once" {
  tab = start_round()
  tab.key_down("p")
  tab.key_repeat("p")
  tab.key_up("p")
  expect tab.is_visible("Resume")
}

test "the round's keys do nothing on the menu" {
  tab = open_tab("/")
  tab.press("p")
  expect not tab.is_visible("Paused. You can still give orders.")
  tab.click("Start climbing")
  tab.press("p")
  expect tab.is_visible("Paused. You can still give orders.")
}

test "the help stops the clock, and keeps the keys from the team" {
  tab = start_round()
  tab.press("?")
  tab.press("c")
  wait(3s)
  tab.press("escape")
  expect text_of(tab, "[role=timer]") == "3:00" and is_on(tab, "Rest, Bambang")
  wait(1500ms)
  expect text_of(tab, "[role=timer]") == "2:59"
}
