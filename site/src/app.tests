import test_tabs { BrowserTab, css, wait }
import ./helpers {
  call_it_a_day, is_on, load_the_base, meter, stack_and_wipe, stack_up, start_round, text_of,
}

with test_tabs

// The two numbers in a badge such as "Load 120/250".
fn force(tab: BrowserTab, id: Str, label: Str) -> (Int, Int) {
  badges = tab.texts(css("#{id} .force")).filter_map(badge => badge.strip_prefix("{label} "))
  (demand, limit) = badges[0].cut('/')
  (demand.to_int() else panic("no demand"), limit?.to_int() else panic("no limit"))
}

test "the README's example wins a first prize, as shown" {
  set_time_limit(2m)
  tab = start_round()
  expect text_of(tab, ".scoreboard h2") == "Back Lane" and text_of(tab, "[role=timer]") == "3:00"
  for (name, card) in [
    ("Bambang", "86 kg, bracing"), ("Butet", "76 kg, bracing"), ("Dewi", "52 kg, bracing"),
  ] {
    stack_up(tab, [name])
    expect text_of(tab, "#{name.lower_ascii()} small") == card
  }

  tab.click("Grab, Dewi")
  wait(1400ms)
  expect text_of(tab, ".winnings") == "Rp 40,000" and text_of(tab, ".tally") == "1 of 6 prizes"
  wait(1s)
  expect text_of(tab, ".winnings") == "Rp 65,000" and text_of(tab, ".tally") == "2 of 6 prizes"
  call_it_a_day(tab)
  expect tab.name_of(css(".stars")) == "1 of 3 stars"
    and text_of(tab, "h1") == "Something to take home"
}

test "each card shows the weight above, less what the pole carries for those who brace" {
  set_time_limit(2m)
  tab = start_round()
  stack_up(tab, ["Bambang", "Agus", "Dewi"])
  tab.click("Pause")
  tab.click("Rest, Agus")
  tab.click("Rest, Dewi")
  expect ["bambang", "agus", "dewi"].map(id => force(tab, id, "Load").0) == [120, 52, 0]
  expect force(tab, "agus", "Grip").0 == (68 + 52) / 6

  tab.click("Brace, Dewi")
  carried = force(tab, "dewi", "Grip").1 / 2
  expect carried > 10
  expect force(tab, "bambang", "Load").0 == 120 - carried
  expect force(tab, "agus", "Load").0 == 52 - carried
}

test "a card shows tired legs, and how much less they bear" {
  set_time_limit(2m)
  tab = start_round()
  stack_up(tab, ["Dewi", "Agus"])
  tab.click("Rest, Agus")

  // With his climb, Dewi has Agus on her for about 22 s. Her legs lose 0.72% a second, which leaves
  // 89% of their strength, and her arms lose 0.8% in each of the 23 s that she has braced.
  wait(20s)
  tab.click("Pause")
  expect meter(tab, "dewi", "Legs") == 84 and meter(tab, "dewi", "Arms") == 81
  expect force(tab, "dewi", "Load") == (68, 110 * 89 / 100)
  tab.click("Rest, Dewi")
  expect force(tab, "dewi", "Load") == (68, 110 * 89 * 88 / 10_000)
}

test "someone on the tower's back is shown to need grip, and to weigh on the friend underneath" {
  tab = start_round()
  stack_up(tab, ["Bambang"])
  tab.click("Climb, Ujang")
  wait(1400ms)
  tab.click("Pause")
  expect text_of(tab, "#ujang small") == "44 kg, climbing"
  expect force(tab, "ujang", "Grip").0 == 44 / 6 and force(tab, "bambang", "Load").0 == 44
}

test "a card says what a friend is doing, from hanging on to cleaning up" {
  set_time_limit(2m)
  tab = start_round()
  stack_and_wipe(tab, "Ujang", 8s)
  tab.click("Climb, Ujang")
  wait(400ms)
  tab.click("Brace, Ujang")
  tab.click("Pause")
  expect text_of(tab, "#ujang small") == "44 kg, hanging on"
  tab.click("Rest, Ujang")
  expect text_of(tab, "#ujang small") == "44 kg, sliding back"
  tab.click("Down, Ujang")
  expect text_of(tab, "#ujang small") == "44 kg, coming down"
  tab.click("Resume")
  wait(1s)
  tab.click("Wipe, Ujang")
  expect text_of(tab, "#ujang small") == "44 kg, cleaning up"
}

test "a pause stops the clock, and an order that's given in it is followed afterward" {
  tab = start_round()
  wait(2500ms)
  tab.click("Pause")
  tab.click("Climb, Butet")
  wait(5s)
  expect text_of(tab, "[role=timer]") == "2:58"
  expect text_of(tab, "#butet small") == "76 kg, climbing"
  tab.click("Resume")
  wait(2s)
  expect text_of(tab, "[role=timer]") == "2:56"
  expect text_of(tab, "#butet small") == "76 kg, bracing"
}

test "time in another tab doesn't count" {
  tab = start_round()
  wait(500ms)
  tab.hide()
  wait(1m)
  tab.show()
  wait(200ms)
  expect ["3:00", "2:59"].has(text_of(tab, "[role=timer]"))
}

test "wiping fills a shirt and improves the grip, and wiping on the ground empties the shirt" {
  set_time_limit(2m)
  tab = start_round()
  stack_up(tab, ["Bambang", "Butet"])
  slick = force(tab, "butet", "Grip").1
  tab.click("Wipe, Butet")
  wait(8s)
  tab.click("Brace, Butet")
  expect force(tab, "butet", "Grip").1 > slick + 20
  expect meter(tab, "butet", "Shirt") > 30 and meter(tab, "butet", "Hands") > 3
  expect meter(tab, "butet", "Arms") < 90 and meter(tab, "butet", "Legs") > 95
  expect meter(tab, "bambang", "Shirt") == 0

  tab.click("Down, Butet")
  wait(2s)
  tab.click("Wipe, Butet")
  wait(4s)
  expect meter(tab, "butet", "Shirt") == 0 and meter(tab, "butet", "Hands") == 0
}

test "Rest's tooltip and the help say that it wipes the hands" {
  tab = start_round()
  tab.hover("Rest, Bambang")
  wait(1s)
  expect text_of(tab, "[role=tooltip]").contains("In the stack, wipe the hands on the shirt.")
  tab.click("How to play")
  expect text_of(tab, ".help dd").contains("In the stack, wipe the hands on the shirt.")
  expect text_of(tab, ".help p").contains("five seconds' rest in the stack wipes them clean")
}

test "an order that's striped as reckless does bring someone down" {
  tab = start_round()
  stack_up(tab, ["Bambang", "Butet"])
  expect tab.texts(css("#butet .reckless")) == ["Climb"]
  tab.click("Climb, Butet")
  wait(1500ms)
  expect text_of(tab, "#butet small") == "76 kg, seeing stars"
  expect tab.count(css("#butet .orders button:enabled")) == 0
}

test "Swap on a tired friend's card sends one helper, however often it's pressed" {
  tab = start_round()
  stack_up(tab, ["Bambang", "Agus"])
  tab.double_click("Swap, Bambang")
  expect text_of(tab, "#butet small") == "76 kg, off to help Bambang"
  expect tab.count(css("small", text: "60 kg, resting")) == 1
  wait(2s)
  expect is_on(tab, "Brace, Butet") and is_on(tab, "Brace, Agus") and is_on(tab, "Rest, Bambang")
}

test "Swap on a tired friend's card sends a helper whom those below can bear" {
  set_time_limit(2m)
  tab = start_round()
  stack_up(tab, ["Wayan", "Butet"])
  tab.click("Rest, Butet")
  wait(2s)
  expect force(tab, "wayan", "Load") == (76, 142)
  tab.click("Swap, Butet")
  expect text_of(tab, "#dewi small") == "52 kg, off to help Butet"
  wait(4s)
  expect tab.name_of(css("#scene")).ends_with("From the ground up: Wayan, Dewi")
  expect tab.count(css(".toast")) == 0
}

test "Swap on a helper's card sends them to one friend, however often it's pressed" {
  tab = start_round()
  stack_up(tab, ["Bambang", "Agus"])
  tab.double_click("Swap, Butet")
  expect text_of(tab, "#butet small") == "76 kg, off to help Agus" and is_on(tab, "Swap, Butet")
}

test "the cards, the sum and the picture's description show how anchors share the load" {
  set_time_limit(2m)
  tab = start_round()
  load_the_base(tab)
  tab.click("Anchor, Wayan")
  wait(250ms)
  expect force(tab, "bambang", "Load").0 == 144
    and text_of(tab, "#wayan small") == "60 kg, off to anchor"
  wait(1s)
  expect ["bambang", "butet", "wayan"].map(id => force(tab, id, "Load").0) == [93, 68, 51]
  expect text_of(tab, "#wayan small") == "60 kg, anchoring" and is_on(tab, "Anchor, Wayan")
  expect text_of(tab, ".sum") == "Wayan: 144 shared × 145/405 by leg strength = 51 kg"

  tab.click("Anchor, Ujang")
  expect tab.is_disabled("Anchor, Dewi")
  wait(1s)
  expect ["bambang", "wayan", "ujang"].map(id => force(tab, id, "Load").0) == [80, 43, 21]
  tab.click("Select Bambang")
  expect text_of(tab, ".sum") == "Bambang: 144 above − 0 pole − 64 anchors = 80 kg"
  expect tab.name_of(css("#scene"))
    == "A tower at a greased pole. From the ground up: Bambang, Butet, Agus. Anchoring the base: Wayan and Ujang"

  tab.resize(390, 740)
  for name in ["Bambang", "Wayan"] {
    tab.click("Select {name}")
    expect not tab.overflows_horizontally(css(".panel"))
  }
}

test "an anchor lets a lighter friend relieve the base, and then can't safely leave" {
  set_time_limit(2m)
  tab = start_round()
  load_the_base(tab)
  tab.click("Anchor, Wayan")
  wait(1s)
  expect not tab.texts(css("#bambang .reckless")).has("Swap")
  tab.click("Swap, Bambang")
  wait(1200ms)
  expect ["dewi", "wayan"].map(id => force(tab, id, "Load").0) == [63, 81]
  expect tab.texts(css("#wayan .reckless")) == ["Climb", "Wipe", "Rest", "Swap"]
  tab.click("Rest, Wayan")
  expect force(tab, "dewi", "Load").0 == 144
  wait(1s)
  expect text_of(tab, "#dewi small") == "52 kg, seeing stars"
  expect text_of(tab, "#wayan small") == "60 kg, resting"
}

test "Grab is only offered within reach, and the winnings add up what it brings down" {
  set_time_limit(2m)
  tab = start_round()
  stack_up(tab, ["Bambang", "Butet", "Dewi"])
  expect tab.is_disabled("Grab, Butet") and text_of(tab, ".winnings") == "Rp 0"
  tab.click("Grab, Dewi")
  wait(3s)
  expect text_of(tab, ".winnings") == "Rp 65,000" and text_of(tab, ".tally") == "2 of 6 prizes"
  expect tab.is_disabled("Grab, Dewi")
}

test "a phone shows the selected friend's orders, with nothing to scroll" {
  tab = start_round()
  tab.resize(390, 740)
  expect tab.is_visible("Climb, Bambang") and not tab.is_visible("Climb, Dewi")
  tab.click("Select Dewi")
  tab.click("Climb, Dewi")
  expect not tab.is_visible("Climb, Bambang") and not tab.overflows_horizontally(css("html"))
  ledger = tab.bounding_box(css(".ledger"))
  expect ledger.y + ledger.height <= 740.0 and tab.bounding_box(css("#scene")).height > 400.0
}

test "each of the eight orders has room for its name, and on a phone for a finger" {
  (width, height, least) = each((390, 740, 44.0), (1280, 720, 24.0))
  tab = start_round()
  tab.resize(width, height)
  for name in ["Climb", "Brace", "Wipe", "Rest", "Grab", "Swap", "Down", "Anchor"] {
    box = tab.bounding_box("{name}, Bambang")
    expect min(box.width, box.height) >= least and box.x + box.width <= F64(width)
    expect not tab.overflows_horizontally("{name}, Bambang")
  }
}

test "muting is remembered" {
  tab = start_round()
  expect not is_on(tab, "Mute")
  tab.click("Mute")
  tab.reload()
  expect is_on(tab, "Mute")
}

test "nothing that's pressed at random breaks the page" {
  set_time_limit(3m)
  tab = start_round()
  tab.resize(860, 560)
  stack_up(tab, ["Bambang", "Butet"])
  tab.run_random_steps(40)
}
