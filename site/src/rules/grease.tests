// The same grease, with this much more on a friend who was clean.
pub fn smeared(grease: Grease, friend: Friend, shirt: Milligrams, hands: Milligrams) -> Grease {
  var all_shirts = copy grease.shirts, all_hands = copy grease.hands
  all_shirts[Int(friend)] += shirt
  all_hands[Int(friend)] += hands
  Grease { ..grease, shirts: all_shirts, hands: all_hands, total: grease.total + shirt + hands }
}

test "wiping moves grease from one band to the wiper's shirt" {
  var grease = Grease([5000, 7000])
  grease.wipe(1, :dewi, 3000)
  expect grease.bands == [5000, 4000] and grease.shirts == [0, 0, 0, 0, 3000, 0]
  expect grease.on_pole(19) == 5000 and grease.on_pole(20) == 4000 and grease.on_pole(40) == 0
}

test "a band gives no more than it has, and a soaked shirt takes no more" {
  var grease = Grease([500, 400_000])
  grease.wipe(0, :agus, 3000)
  expect grease.bands == [0, 400_000] and grease.on_shirt(:agus) == 500
  grease.wipe(1, :agus, 400_000)
  expect grease.bands == [0, 80_500] and grease.on_shirt(:agus) == 320_000
}

test "scraping fills the shirt first, and drops the rest" {
  var grease = Grease([400_000])
  grease.scrape(0, :agus, 300_000)
  expect grease.bands == [100_000] and grease.on_shirt(:agus) == 300_000 and grease.ground == 0
  grease.scrape(0, :agus, 150_000)
  expect grease.bands == [0] and grease.on_shirt(:agus) == 320_000 and grease.ground == 80_000
}

test "grease seeps from a shirt to the hands, until they're covered" {
  var grease = Grease([160_000])
  grease.wipe(0, :ujang, 160_000)
  grease.seep(:ujang)
  expect grease.on_shirt(:ujang) == 159_990 and grease.on_hands(:ujang) == 10
  for _ in 0..2000 { grease.seep(:ujang) }
  expect grease.on_shirt(:ujang) == 150_000 and grease.on_hands(:ujang) == 10_000
}

test "scrubbing leaves it all on the ground" {
  var grease = Grease([160_000])
  grease.wipe(0, :ujang, 100_000)
  for _ in 0..100 { grease.seep(:ujang) }
  for _ in 0..100 { grease.scrub(:ujang) }
  expect grease.on_shirt(:ujang) == 0 and grease.on_hands(:ujang) == 0
  expect grease.ground == 100_000 and grease.bands == [60_000]
}

test "one scrub takes 2.5 g from a shirt and 120 mg from the hands" {
  var grease = Grease([160_000])
  grease.wipe(0, :ujang, 160_000)
  for _ in 0..2000 { grease.seep(:ujang) }
  grease.scrub(:ujang)
  expect grease.on_shirt(:ujang) == 147_500 and grease.on_hands(:ujang) == 9880
  expect grease.in_grams() == Grams { pole: 0, shirts: 147, hands: 10, ground: 3 }
}
