import test_tabs { BrowserTab, css, wait }
import /site/src/helpers { call_it_a_day, meter, stack_and_wipe, stack_up, start_round, text_of }

with test_tabs

fn grams(tab: BrowserTab) -> List<Int> {
  tab.texts(css(".ledger li"))
    .map(row => row.words().list()[1].replace(",", "").to_int() else panic("no grams"))
}

test "the ledger follows the grease from the pole to the ground, and always adds up" {
  set_time_limit(2m)
  tab = start_round()

  // Thirty bands, from 60% to 100% of 40 g, with each percentage rounded down.
  expect grams(tab) == [954, 0, 0, 0]
  stack_and_wipe(tab, "Agus", 6s)
  wiped = grams(tab)
  expect wiped.sum() == 954 and wiped[1] > 80 and wiped[2] < 5 and wiped[3] == 0
  tab.click("Down, Agus")
  wait(1s)
  tab.click("Wipe, Agus")
  wait(3s)
  cleaned = grams(tab)
  expect cleaned.sum() == 954 and cleaned[1..3] == [0, 0] and cleaned[3] > 80
}

test "the ledger and the meters follow the grease from a resting friend's hands to their shirt" {
  set_time_limit(2m)
  tab = start_round()
  stack_up(tab, ["Bambang"])
  stack_and_wipe(tab, "Butet", 5s)
  tab.click("Brace, Butet")
  wait(20s)
  [pole, shirts, hands, ground] = grams(tab) else panic("no ledger")
  expect hands == 3
  expect (meter(tab, "butet", "Shirt"), meter(tab, "butet", "Hands")) == (34, 29)

  tab.click("Rest, Butet")
  wait(2s)
  expect grams(tab) == [pole, shirts + 3, 0, ground]
  expect (meter(tab, "butet", "Shirt"), meter(tab, "butet", "Hands")) == (35, 0)
  expect tab.name_of(css("#scene")).ends_with("From the ground up: Bambang, Butet")
}

test "the selected friend's load is spelled out" {
  set_time_limit(2m)
  tab = start_round()
  stack_up(tab, ["Bambang", "Agus", "Dewi"])
  expect text_of(tab, ".sum") == "Nobody is weighing on Dewi."
  tab.click("Pause")
  tab.click("Rest, Agus")
  tab.click("Select Bambang")

  // Dewi's grip up there is 26 kg after the climb, and bracing passes half of it to the pole.
  expect tab.texts(css("#dewi .force"))[1] == "Grip 8/26"
  expect text_of(tab, ".sum") == "Bambang's load: 120 above − 13 on the pole = 107 kg"
}

fn overload_dewi(tab: BrowserTab) {
  stack_up(tab, ["Dewi", "Agus"])
  tab.click("Rest, Agus")
  tab.click("Climb, Bambang")
  wait(2s)
}

test "a collapse is explained once, by whoever started it" {
  tab = start_round()
  overload_dewi(tab)
  expect tab.count(css(".toast")) == 1
  expect tab.has_text(css(".toast"), "Dewi's legs gave way under 154 kg. They could bear 107.")

  // It doesn't stay to spoil the photo.
  call_it_a_day(tab)
  expect not tab.is_visible(css(".toast"))
}

test "the explanation goes by itself, or by its one button" {
  tab = start_round()
  overload_dewi(tab)
  expect tab.is_visible("OK") and not tab.is_visible("Dismiss")
  if each(true, false) { tab.click("OK") } else { wait(6s) }
  expect tab.count(css(".toast")) == 0
}

test "the last round's collapse isn't explained in the next" {
  tab = start_round()
  overload_dewi(tab)
  expect tab.count(css(".toast")) == 1
  call_it_a_day(tab)
  wait(1s)
  tab.click("Try again")
  expect tab.count(css(".toast")) == 0
}

test "a new round shows just what the first did, however the last was left" {
  tab = start_round()
  first = tab.screen()
  overload_dewi(tab)
  for button in ["Select Ujang", "Tips", "Pause"] { tab.click(button) }
  call_it_a_day(tab)

  way_back = each("Try again", "Choose a pole")
  tab.click(way_back)
  if way_back == "Choose a pole" { tab.click("Start climbing") }
  expect tab.screen() == first
}

test "the tip lights up the button that it names, until tips are switched off" {
  tab = start_round()
  expect text_of(tab, ".coach p") == "The heaviest go at the bottom. Tell Bambang to climb."
  expect tab.name_of(css(".advised")) == "Climb, Bambang"
  tab.click("Tips")
  expect tab.count(css(".advised")) == 0 and text_of(tab, ".coach p").contains("on your own")
}

test "the lit Climb is for a friend whom the tower can bear" {
  tab = start_round()
  stack_up(tab, ["Ujang"])
  expect text_of(tab, ".coach p") == "Add another pair of shoulders. Tell Wayan to climb."
  expect tab.name_of(css(".advised")) == "Climb, Wayan"
}

test "a friend who's left hanging is called back to the shoulders" {
  set_time_limit(2m)
  tab = start_round()
  stack_and_wipe(tab, "Wayan", 8s)
  tab.click("Rest, Wayan")
  stack_and_wipe(tab, "Ujang", 6s)
  tab.click("Climb, Ujang")
  wait(400ms)
  tab.click("Brace, Ujang")
  wait(2s)
  expect text_of(tab, ".coach p")
    == "Ujang is hanging, and tiring. Rest, to come back down to the shoulders."
  expect tab.name_of(css(".advised")) == "Rest, Ujang"
}

test "a tip to swap lights the Swap of both friends, and nothing else" {
  set_time_limit(2m)
  tab = start_round()
  tab.resize(860, 560)
  stack_up(tab, ["Dewi"])
  stack_and_wipe(tab, "Agus", 8s)
  tab.click("Rest, Agus")
  wait(34s)
  expect text_of(tab, "#dewi .force") == "Load 68/86" and tab.count(css(".advised")) == 0
  expect text_of(tab, ".coach p")
    == "Those who are waiting are too heavy for Dewi. The tower needs shoring up."

  wait(2s)
  expect text_of(tab, "#dewi .force") == "Load 68/85" and tab.count(css(".advised")) == 2
  expect text_of(tab, ".coach p") == "Dewi is close to slipping. Swap Wayan in!"
  expect text_of(tab, "#dewi .advised") == "Swap" and text_of(tab, "#wayan .advised") == "Swap"
}
