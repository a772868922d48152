import test_tabs { BrowserTab, becomes_true, css, open_tab, wait }
import /site/src/helpers { call_it_a_day, follow_tip, is_on, stack_up, start_round, text_of }

with test_tabs

test "following the tips wins everything, and the record outlasts a reload" {
  set_time_limit(2m)
  tab = start_round()
  tab.resize(860, 560)
  while tab.count(css(".results")) == 0 {
    // The coach has something to say at every stage, for as long as tips are on.
    expect tab.is_checked("Tips") and not text_of(tab, ".coach p").contains("on your own")
    follow_tip(tab)
  }

  expect text_of(tab, "h1") == "Merdeka! The lot!" and tab.count(css(".results li")) == 6
  expect text_of(tab, ".total b") == "Rp 1,865,000" and tab.is_visible("New best")
  time = text_of(tab, ".story").cut(' ').0.text()
  tab.click("On to the Village Square")
  expect text_of(tab, "[role=timer]") == "4:00" and not tab.is_checked("Tips")
  tab.reload()
  expect text_of(tab, "#lane .best") == "Best: everything, in {time}"
  expect tab.name_of(css("#lane .stars")) == "3 of 3 stars" and tab.count(css(".best")) == 1
}

test "half of the prizes by value is a fine haul, and opens the way to the next pole" {
  set_time_limit(2m)
  tab = start_round()
  tab.resize(860, 560)

  // The flag is worth more than all of the rest.
  while not text_of(tab, ".winnings").starts_with("Rp 1,") { follow_tip(tab) }

  call_it_a_day(tab)
  expect tab.texts(css("li b")).has("Flag") and text_of(tab, ".total b") == "Rp 1,215,000"
  expect tab.name_of(css(".stars")) == "2 of 3 stars" and text_of(tab, "h1") == "A fine haul"
  expect tab.is_visible("On to the Village Square")
}

test "the story has one tumble in the singular" {
  tab = start_round()
  stack_up(tab, ["Bambang", "Butet"])
  tab.click("Climb, Butet")
  wait(2s)
  call_it_a_day(tab)
  expect text_of(tab, ".story").contains(" of climbing, 1 tumble, and ")
}

test "the results say who took each prize, and a worse round leaves the record alone" {
  set_time_limit(2m)
  tab = start_round()
  stack_up(tab, ["Bambang", "Butet", "Dewi"])
  tab.click("Grab, Dewi")
  wait(3s)
  call_it_a_day(tab)
  expect tab.texts(css("li b")) == ["Tin of kerupuk", "Sandals"]
  expect tab.texts(css("li small")) == ["Dewi", "Dewi"]
  expect tab.texts(css("li span")) == ["Rp 25,000", "Rp 40,000"]
  expect text_of(tab, ".total b") == "Rp 65,000" and tab.is_visible("New best")
  expect tab.name_of(css(".stars")) == "1 of 3 stars"
  expect text_of(tab, "h1") == "Something to take home"
  expect not tab.is_visible("On to the Village Square")

  tab.click("Try again")
  expect text_of(tab, ".tally") == "0 of 6 prizes" and is_on(tab, "Rest, Bambang")
  call_it_a_day(tab)
  expect text_of(tab, "h1") == "Nothing but grease" and not tab.is_visible("New best")
  tab.click("Choose a pole")
  expect text_of(tab, "#lane .best") == "Best: Rp 65,000"
}

test "two tabs that finish one after the other keep the better round, and each pole's own" {
  set_time_limit(4m)
  (better, worse) = (start_round(), start_round())
  for tab in [better, worse] {
    tab.resize(860, 560)
    stack_up(tab, ["Bambang", "Butet", "Dewi"])
    tab.click("Pause")
    tab.click("Grab, Dewi")
  }

  for tab in [better, worse] { tab.click("Resume") }
  while text_of(worse, ".winnings") == "Rp 0" { wait(200ms) }
  worse.click("Pause")
  wait(2s)
  expect text_of(better, ".winnings") == "Rp 65,000" and text_of(worse, ".winnings") == "Rp 40,000"

  worse.store(:local, "records", `{"by_pole":{"final":{"rupiah":110000,"stars":1,"seconds":99}}}`)
  call_it_a_day(better)
  call_it_a_day(worse)
  expect better.is_visible("New best") and not worse.is_visible("New best")
  worse.reload()
  expect worse.texts(css(".best")) == ["Best: Rp 65,000", "Best: Rp 110,000"]
}

test "records that can't be read don't stop the game" {
  tab = open_tab("/")
  tab.store(:local, "records", `{"by_pole":{"lane":7}}`)
  tab.reload()
  expect tab.count(css(".best")) == 0
  tab.click("Start climbing")
  call_it_a_day(tab)
  expect text_of(tab, "h1") == "Nothing but grease"
}

fn color_in_photo(tab: BrowserTab, x: F64, y: F64) -> (Int, Int, Int) {
  // The photo is 500 cm wide, and starts 125 cm below the ground.
  box = tab.bounding_box(css("#scene"))
  scale = box.width / 500.0
  color = tab.color_at(css("#scene"), (250.0 + x) * scale, box.height - (125.0 + y) * scale)
  (color.r, color.g, color.b)
}

// The tin of kerupuk is the only deep blue thing there could be above Agus's raised hand.
fn is_tin_held_up(tab: BrowserTab) -> Bool {
  (red, _, blue) = color_in_photo(tab, 147.5, 194.0)
  red < 70 and blue > 150
}

test "the photo shows just what was won, and can be saved" {
  set_time_limit(2m)
  tab = start_round()
  stack_up(tab, ["Bambang", "Butet", "Agus"])
  tab.click("Grab, Agus")
  wait(5s)
  call_it_a_day(tab)
  wait(3s)
  expect tab.name_of(css("#scene"))
    == "The team poses with its prizes: tin of kerupuk, sandals, kettle"
  expect is_tin_held_up(tab)
  tab.click("Save photo")
  expect becomes_true(5s, () => tab.downloads().size == 1)
  expect tab.downloads()[0].body[1..4] == "PNG".bytes

  tab.click("Try again")
  call_it_a_day(tab)
  wait(3s)
  expect tab.name_of(css("#scene")) == "The team poses with empty hands"
  expect not is_tin_held_up(tab)
}

fn shirt_in_photo(tab: BrowserTab) -> (Int, Int, Int) { color_in_photo(tab, -38.0, 110.0) }

test "the photo can't be saved while the flash washes it out" {
  tab = start_round()
  call_it_a_day(tab)
  wait(1200ms)
  (is_offered, in_flash) = (tab.is_enabled("Save photo"), shirt_in_photo(tab))
  wait(2s)
  expect in_flash.1 > shirt_in_photo(tab).1 + 50 and not is_offered
}

test "in every frame that can be saved, the team is in place and the print is finished" {
  set_time_limit(2m)
  tab = start_round()
  for _ in 0..2 {
    call_it_a_day(tab)
    var offered = List<((Int, Int, Int), (Int, Int, Int))>()
    for _ in 0..15 {
      border = color_in_photo(tab, -245.0, 200.0)
      if tab.is_enabled("Save photo") { offered.push((border, shirt_in_photo(tab))) }
      wait(200ms)
    }

    finished = ((0xff, 0xfa, 0xf0), shirt_in_photo(tab))
    expect offered.size >= 5 and offered.all(colors => colors == finished)
    tab.click("Try again")
    wait(1s)
  }
}

test "the clock waits for an answer, and a change of mind goes on with the round" {
  tab = start_round()
  tab.click("Call it a day")
  wait(5s)
  tab.click("Keep climbing")
  expect text_of(tab, "[role=timer]") == "3:00"
  wait(1500ms)
  expect text_of(tab, "[role=timer]") == "2:59"
}

test "giving up in a pause doesn't leave the next round paused" {
  tab = start_round()
  tab.click("Pause")
  call_it_a_day(tab)
  tab.click("Try again")
  wait(1500ms)
  expect text_of(tab, "[role=timer]") == "2:59"
}

test "the round ends by itself when time runs out" {
  set_time_limit(2m)
  tab = start_round()
  tab.resize(320, 480)
  tab.set_frame_rate(4)
  wait(179s)
  expect tab.is_enabled("Climb, Bambang")

  // There's a moment in which a late click does nothing.
  wait(2s)
  expect tab.is_disabled("Climb, Bambang") and tab.count(css(".results")) == 0
  expect text_of(tab, ".coach p") == "That's the end of the round. Gather for the photo!"
  wait(2s)
  expect text_of(tab, ".story") == "3:00 of climbing, 0 tumbles, and 0 g of grease off the pole."
}

test "what the coach wins behind the menu isn't the player's" {
  set_time_limit(2m)
  tab = open_tab("/")
  tab.resize(320, 640)
  tab.set_frame_rate(4)
  wait(30s)
  expect tab.count(css(".best")) == 0 and tab.stored(:local, "records") is none
  tab.click(css("#final"))
  expect text_of(tab, "#final small") == "9 m tall, 5 minutes, Rp 4,500,000"
  tab.click("Start climbing")
  expect text_of(tab, "[role=timer]") == "5:00" and text_of(tab, ".tally") == "0 of 7 prizes"
}
