import ./helpers {
  anchored_by, build, loaded_base, loads, run, stack_and_wipe, stacked, wait_ticks,
}
import ./climber { Footing }
import ./grease { shirt_capacity, smeared }
import ./tower { Place }

// These two are shared, but can't be in helpers.tests, since only this module can change a round's
// fields.
pub fn set_legs(edit round: Round, friend: Friend, legs: Int) {
  round.team.climber(friend).legs = legs
}

pub fn leave_only(edit round: Round, prize: prizes.Prize) {
  round.prizes = Prizes(round.prizes.all.filter(hung => hung.prize == prize))
}

// ## Stacking and moving

test "friends who climb stack up, and brace when they arrive" {
  var round = stacked([:bambang, :agus, :dewi])
  expect round.team.tower.stack == [:bambang, :agus, :dewi] and round.falls == 0
  expect round.team.climber(:dewi).order == :brace
}

test "two who set off together both find a place" {
  var round = Round(:lane)
  round.give(:butet, :climb)
  round.give(:wayan, :climb)
  run(edit round, 4)
  expect round.team.tower.stack == [:butet, :wayan]
}

test "the top friend can only go on alone where the pole has been wiped" {
  var round = stacked([:bambang, :ujang], pole: :final)
  var hasty = copy round
  hasty.give(:ujang, :climb)
  run(edit hasty, 1)
  expect hasty.falls == 1

  round.give(:ujang, :wipe)
  run(edit round, 6)
  round.give(:ujang, :climb)
  run(edit round, 2)
  expect round.team.tower.place(:ujang) == :clinging(182) and round.team.load(:bambang) == 0

  round.give(:ujang, :rest)
  run(edit round, 1)
  expect round.team.tower.stack == [:bambang, :ujang] and round.falls == 0
}

test "someone with a friend on their shoulders can't climb, and coming down isn't a fall" {
  var round = stacked([:bambang, :agus])
  expect not round.can_order(:bambang, :climb)
  round.give(:agus, :down)
  run(edit round, 1)
  expect round.team.footing(:agus) == :ground and round.falls == 0
}

test "a swap changes the base without bringing the tower down" {
  var round = stacked([:bambang, :agus, :dewi])
  round.give(:butet, :swap(:bambang))
  run(edit round, 1)
  expect round.team.tower.stack == [:butet, :agus, :dewi] and round.falls == 0
  expect round.team.footing(:bambang) == :ground
}

test "the second of two who come to relieve the same friend turns back" {
  var round = stacked([:bambang, :dewi])
  round.give(:wayan, :swap(:dewi))
  round.give(:ujang, :swap(:dewi))
  run(edit round, 5)
  expect round.team.tower.stack == [:bambang, :wayan] and round.falls == 0
  expect round.team.footing(:ujang) == :ground
}

test "two swaps in one tick lower the friend above them by both differences in height" {
  var round = stacked([:bambang, :agus, :butet])
  round.give(:ujang, :swap(:agus))
  wait_ticks(edit round, 35)
  round.give(:dewi, :swap(:bambang))
  while round.team.tower.stack == [:bambang, :agus, :butet] { round.tick() }
  expect round.team.tower.stack == [:dewi, :ujang, :butet]
  expect round.team.tower.feet(:butet) == 142 + 146 - 12 - 26
}

fn count_swaps(before: Team, after: Team) -> Int {
  Friend.all.count(
    friend => before.climber(friend).order is :swap(_) and after.climber(friend).order is :brace
  )
}

type Pause = Int where 0 <= it <= 60
data Shout { friend: Friend, order: Order, pause: Pause }

// The heavy ones are stacked first, since random orders would seldom get off the ground.
test "whatever is shouted, nobody leaps, sinks or climbs off the pole" (
  pole: Pole,
  shouts: List<Shout>,
) {
  var round = stacked([:bambang, :butet, :wayan], pole: pole)
  var earlier_swaps = 0, swaps = 0
  for shout in shouts {
    round.give(shout.friend, shout.order)
    for _ in 0..shout.pause {
      before = copy round.team
      round.tick()
      (earlier_swaps, swaps) = (swaps, count_swaps(before, round.team))
      for friend in Friend.all {
        expect round.team.tower.feet(friend) >= 0
        expect round.team.tower.shoulders(friend) < pole.height

        // A swap adds the most when the tallest relieves the shortest. One in the tick before may
        // have moved the place that a newcomer steps into.
        rise = round.team.tower.feet(friend) - before.tower.feet(friend)
        expect if swaps == 0 {
          -15 <= rise <= 4
        } else {
          rise.abs() <= 30 * (swaps + earlier_swaps)
        }
      }
    }
  }
}

// ## Tiring and falling

test "a second tires each friend by their own footing, order and load" {
  var round = stacked([:wayan, :dewi, :ujang])
  round.give(:ujang, :rest)

  // Dewi has to be tired before a rest can show.
  run(edit round, 5)
  round.give(:dewi, :rest)
  before = copy round.team
  run(edit round, 1)

  // Wayan has 96 kg on legs for 145, and Dewi has 44 kg on legs for 110.
  for (friend, legs, arms) in [(Friend.wayan, 25 - 66, -40), (Friend.dewi, 60 - 40, 200)] {
    expect round.team.climber(friend).legs - before.climber(friend).legs == 20 * legs
    expect round.team.climber(friend).arms - before.climber(friend).arms == 20 * arms
  }
}

test "legs that are left under a load give way in the end" {
  var round = stacked([:dewi, :bambang])
  while round.falls == 0 and not round.is_over() { round.tick() }
  expect round.team.is_falling(:dewi) and round.ticks > 30 * ticks_a_second
}

test "someone who hangs about on the tower's back tires until they slip" {
  var round = stacked([:bambang], pole: :final)
  round.give(:butet, :climb)
  run(edit round, 2)
  round.give(:butet, :brace)
  while round.team.footing(:butet) is :back and not round.is_over() { round.tick() }
  expect round.team.is_falling(:butet) and round.falls == 1
}

test "when weak legs buckle, those above lose their grip too, and the fall wipes the pole" {
  var round = stacked([:dewi, :agus])
  expect round.falls == 0
  round.give(:bambang, :climb)
  run(edit round, 2)
  expect round.team.tower.stack.is_empty()
  expect round.team.tower.place(:dewi) == :sprawled and round.team.tower.place(:agus) == :sprawled
  expect round.team.grease.on_pole(200) < Pole.lane.grease().on_pole(200)
  expect round.team.grease.on_shirt(:agus) > 0 and round.team.grease.on_hands(:agus) > 0
  expect not round.can_order(:dewi, :climb)
  run(edit round, 3)
  expect round.can_order(:dewi, :climb)
}

test "a fall wipes the pole even in a soaked shirt, and that grease ends up on the ground" {
  // Wiping at two heights is more than one shirt can hold.
  var round = Round(:final)
  stack_and_wipe(edit round, :agus, 15)
  round.give(:agus, :down)
  run(edit round, 1)
  build(edit round, [:bambang])
  stack_and_wipe(edit round, :agus, 20)

  round.give(:agus, :climb)
  while not round.team.is_falling(:agus) { round.tick() }
  before = copy round.team.grease
  expect before.on_shirt(:agus) == shirt_capacity and before.ground == 0
  run(edit round, 1)
  wiped = before.bands.sum() - round.team.grease.bands.sum()
  expect wiped > 0 and round.team.grease.ground == wiped
}

test "a fall costs stamina once, on landing, and none of it comes back until they're up" {
  var round = stacked([:bambang, :ujang], pole: :final)
  round.give(:ujang, :climb)
  while not round.team.is_falling(:ujang) { round.tick() }
  before = copy round.team.climber(:ujang)
  while round.team.is_falling(:ujang) { round.tick() }
  landed_at = round.ticks
  while round.team.tower.place(:ujang) is :sprawled {
    expect round.team.climber(:ujang).legs == before.legs - 15_000
    expect round.team.climber(:ujang).arms == before.arms - 15_000
    round.tick()
  }

  expect round.ticks - landed_at == 50 and round.team.footing(:ujang) == :ground
}

// ## Orders and stripes

fn allowed(round: Round, friend: Friend) -> List<Order> {
  orders: List<Order> = [:climb, :brace, :wipe, :rest, :grab, :swap(:butet), :swap(:agus), :down]
  orders.filter(order => round.can_order(friend, order))
}

test "each place allows just the orders that make sense there" {
  var round = stacked([:bambang, :butet, :dewi])
  expect allowed(round, :ujang) == [:climb, :wipe, :rest, :swap(:butet)]
  expect allowed(round, :bambang) == [:brace, :wipe, :rest, :down]
  expect allowed(round, :dewi) == [:climb, :brace, :wipe, :rest, :grab, :down]
  round.team.tower.move(:agus, :clinging(100))
  expect allowed(round, :agus) == [:climb, :brace, :wipe, :rest, :down]

  // At the very top he can't climb, and on that much grease he's slipping, so he can't grab.
  round.team.tower.move(:agus, :clinging(600 - 15 - 146))
  expect allowed(round, :agus) == [:brace, :wipe, :rest, :down]
  round.team.tower.move(:agus, each(Place.descending(270), Place.falling(270), Place.sprawled))
  expect allowed(round, :agus).is_empty()
}

test "an order is reckless if it would bring anyone down at once" {
  var round = stacked([:bambang, :ujang], pole: :final)
  expect round.is_reckless(:ujang, :climb) and round.is_reckless(:bambang, :down)
  expect not round.is_reckless(:ujang, :wipe) and not round.is_reckless(:ujang, :down)
}

test "a swap is reckless one kilogram past what the newcomer can bear, and not at it" {
  var round = stacked([:bambang, :wayan, :ujang])
  round.give(:wayan, :rest)
  round.give(:ujang, :rest)

  // Bambang's load is 104 kg. Braced, these legs bear 104 and then 103.
  round.team.climber(:dewi).legs = 93_000
  expect not round.is_reckless(:dewi, :swap(:bambang))
  round.team.climber(:dewi).legs = 92_000
  expect round.is_reckless(:dewi, :swap(:bambang))
}

// ## Prizes and the end of the round

fn takers(round: Round) -> List<Friend?> { round.prizes.all.map(hung => hung.taker) }

fn ticks_to_next_prize(edit round: Round) -> Int {
  (start, won) = (round.ticks, round.prizes.won().size)
  while round.prizes.won().size == won and not round.is_over() { round.tick() }
  round.ticks - start
}

test "a prize can only be grabbed from within reach, and takes a moment to untie" {
  var round = stacked([:bambang, :butet])
  expect not round.can_order(:butet, :grab) and not round.can_order(:dewi, :grab)
  build(edit round, [:dewi])
  round.give(:dewi, :grab)
  run(edit round, 1)
  expect round.prizes.won().is_empty()
  round.tick()
  expect takers(round) == [none, :dewi, none, none, none, none]
}

test "a grabber takes each prize in reach in turn, and then braces" {
  var round = stacked([:bambang, :butet, :dewi])
  round.give(:dewi, :grab)
  run(edit round, 5)
  expect takers(round) == [:dewi, :dewi, none, none, none, none]
  expect round.team.climber(:dewi).order == :brace and not round.can_order(:dewi, :grab)
}

test "a grab that's interrupted has to start again, but one that's repeated doesn't" {
  var round = stacked([:bambang, :butet, :dewi])
  round.give(:dewi, :grab)
  run(edit round, 1)
  var interrupted = copy round
  interrupted.give(:dewi, :brace)
  interrupted.give(:dewi, :grab)
  interrupted.tick()
  round.give(:dewi, :grab)
  round.tick()
  expect interrupted.prizes.won().size == 0 and round.prizes.won().size == 1
}

test "when two untie the same prize in the same tick, one gets it and both start on the next" {
  var round = stacked([:bambang])

  // Butet needs a cleaner pole to bear the two of them.
  stack_and_wipe(edit round, :butet, 5)
  build(edit round, [:dewi])
  round.team.tower.move(:wayan, :clinging(270))
  round.give(:dewi, :grab)
  round.give(:wayan, :grab)
  expect round.prize_for(:dewi) == 1 and round.prize_for(:wayan) == 1
  run(edit round, 1)
  round.tick()
  expect takers(round) == [none, :wayan, none, none, none, none]
  expect ticks_to_next_prize(edit round) == 21
  expect takers(round) == [:wayan, :wayan, none, none, none, none]
  expect round.prizes.rupiah_won() == 65_000
}

test "someone who's beaten to a prize has to untie the next one from the start" {
  var round = Round(:lane)
  for friend in [Friend.bambang, :butet, :agus] {
    stack_and_wipe(edit round, friend, 5)
    round.give(friend, :brace)
  }

  round.give(:ujang, :climb)
  while round.prize_for(:ujang) != 2 { round.tick() }
  round.give(:ujang, :grab)
  round.tick()
  round.give(:agus, :grab)
  _ = ticks_to_next_prize(edit round)
  expect takers(round) == [none, none, :ujang, none, none, none]

  // Agus has spent 2 s on the kettle's knot, and the sandals' takes 1 s.
  expect ticks_to_next_prize(edit round) == 21 and takers(round)[1] == :agus
}

test "a grabber who's lifted within reach of a better prize starts on its knot afresh" {
  var round = stacked([:bambang])
  stack_and_wipe(edit round, :butet, 5)
  build(edit round, [:dewi])
  round.give(:agus, :swap(:butet))
  run(edit round, 2)
  round.give(:dewi, :grab)
  while round.prize_for(:dewi) == 1 { round.tick() }
  expect round.prize_for(:dewi) == 2 and round.prizes.won().is_empty()
  expect ticks_to_next_prize(edit round) == 41 and takers(round)[2] == :dewi
}

test "someone who slips as the knot comes undone doesn't get the prize" {
  var round = stacked([:bambang, :butet, :dewi])
  round.give(:dewi, :grab)
  run(edit round, 1)
  round.team.tower.move(:butet, :descending(142))
  round.tick()
  expect round.team.is_falling(:dewi) and round.prizes.won().is_empty()
}

test "calling it a day keeps the winnings, and stops a grab that was nearly done" {
  var round = stacked([:bambang, :butet, :dewi])
  round.give(:dewi, :grab)
  run(edit round, 2)
  round.call_it_a_day()
  run(edit round, 5)
  expect round.is_over() and takers(round) == [none, :dewi, none, none, none, none]
}

test "the round ends when time is up, and takes no more orders" {
  var round = Round(:lane)
  run(edit round, 179)
  expect round.seconds_left() == 1 and not round.is_over()
  run(edit round, 5)
  expect round.seconds_left() == 0 and round.is_over() and not round.can_order(:agus, :climb)
}

// ## Anchors

test "an anchor bears nothing for as long as a climber's run-up, and then a share by their legs" {
  var round = loaded_base()
  round.give(:wayan, :anchor)
  var climbing = loaded_base()
  climbing.give(:wayan, :climb)
  while climbing.team.footing(:wayan) is :ground {
    expect loads(round) == [144, 68, 0, 0, 0, 0]
    round.tick()
    climbing.tick()
  }

  expect loads(round) == [93, 68, 0, 51, 0, 0] and round.team.climber(:wayan).ticks == 14
  expect round.team.tower.top() == 142 + 134 + 146 and round.team.grip_needed(:wayan) == 0
}

test "a base gets no relief from an anchor until the tick after they arrive" {
  var alone = stacked([:butet, :agus])
  var helped = copy alone
  helped.give(:bambang, :anchor)
  while helped.team.footing(:bambang) is :ground {
    alone.tick()
    helped.tick()
  }

  expect helped.team.climber(:butet) == alone.team.climber(:butet)
}

test "a second anchor shares too, and a third is refused even while the second is on the way" {
  var round = anchored_by([:wayan])
  round.give(:ujang, :anchor)
  expect not round.can_order(:dewi, :anchor) and round.can_order(:ujang, :anchor)
  round.give(:dewi, :anchor)
  run(edit round, 1)
  expect loads(round) == [80, 68, 0, 43, 0, 21]
  round.give(:ujang, :rest)
  expect round.can_order(:dewi, :anchor)
}

test "only someone on the ground can anchor, and only for a base" {
  var round = Round(:lane)
  expect Friend.all.all(friend => not round.can_order(friend, :anchor))
  build(edit round, [:bambang])
  expect Friend.all.filter(friend => not round.can_order(friend, :anchor)) == [:bambang]
  round.give(:wayan, :anchor)
  run(edit round, 1)
  expect round.team.footing(:wayan) == :anchor and round.team.load(:wayan) == 0
  expect allowed(round, :wayan) == [:climb, :wipe, :rest]
    and round.can_order(:wayan, :swap(:bambang))
  before = copy round
  round.give(:wayan, :anchor)
  expect round == before
}

test "an anchor tires as a braced base does, and spares the base's legs" {
  var round = anchored_by([:wayan])
  before = copy round.team
  run(edit round, 1)

  // Wayan has 51 kg on legs for 145, and Bambang has 93 kg on legs for 260.
  for friend in [Friend.wayan, :bambang] {
    expect round.team.climber(friend).legs - before.climber(friend).legs == 20 * (25 - 35)
    expect round.team.climber(friend).arms - before.climber(friend).arms == 20 * -40
  }
}

test "an anchor neither wipes the pole nor gets any cleaner" {
  var round = anchored_by([:wayan])
  round.team.grease.wipe(3, :wayan, 20_000)
  before = copy round.team.grease
  run(edit round, 5)
  after = round.team.grease
  expect after.bands == before.bands and after.ground == before.ground
  expect after.on_shirt(:wayan) + after.on_hands(:wayan) == 20_000
}

test "an anchor falls one kilogram past their strength, and the base takes it all again" {
  var round = anchored_by([:dewi])
  round.team.climber(:dewi).legs = 7000
  expect loads(round) == [102, 68, 0, 0, 42, 0] and round.team.strength(:dewi) == 42
  round.tick()
  expect round.falls == 0
  round.team.climber(:dewi).legs = 5000
  expect round.team.strength(:dewi) == 41
  round.tick()
  expect round.team.is_falling(:dewi) and loads(round) == [144, 68, 0, 0, 0, 0]
  run(edit round, 1)
  expect round.team.tower.place(:dewi) == :sprawled and round.team.climber(:dewi).legs == 0
  expect round.falls == 1 and round.team.tower.stack == [:bambang, :butet, :agus]
}

test "when one anchor falls, the other follows only if their new share is too much" {
  // With Ujang on the tower's back there's 188 kg to share. Dewi's 40 kg is too much for her, and
  // Wayan's share then goes from 52 kg to 67.
  (legs, strength, falls) = each((19_500, 68, 1), (17_500, 66, 2))
  var round = anchored_by([:wayan, :dewi])
  round.team.tower.move(:ujang, :clinging(100))
  round.team.climber(:dewi).legs = 0
  round.team.climber(:wayan).legs = legs
  round.tick()
  expect round.falls == 1 and loads(round) == [121, 68, 0, 67, 0, 0]
  expect round.team.strength(:wayan) == strength
  run(edit round, 1)
  expect round.falls == falls and round.team.tower.stack == [:bambang, :butet, :agus]
}

test "any other order takes an anchor out at once, and coming back takes another run-up" {
  var round = anchored_by([:wayan])
  round.give(:wayan, each(Order.climb, Order.wipe, Order.rest, Order.swap(:agus)))
  expect loads(round) == [144, 68, 0, 0, 0, 0]
  round.give(:wayan, :anchor)
  round.tick()
  expect loads(round) == [144, 68, 0, 0, 0, 0]
}

test "when the base comes down, the anchors and any on their way go back to resting" {
  var round = anchored_by([:wayan])
  round.give(:ujang, :anchor)
  round.give(:bambang, :down)
  round.tick()
  expect round.team.climber(:wayan).order == :rest and round.team.climber(:ujang).order == :rest
  run(edit round, 2)
  expect round.falls == 2 and round.team.footing(:wayan) == :ground
  expect round.team.tower.place(:butet) == :sprawled and round.team.tower.place(:agus) == :sprawled
}

test "when the base's legs give way, an anchor who could bear their share doesn't fall" {
  var round = anchored_by([:wayan])
  round.team.climber(:bambang).legs = 0
  round.tick()
  expect round.team.is_falling(:bambang) and round.falls == 1
  expect round.team.footing(:wayan) == :ground and round.team.climber(:wayan).order == :rest
}

// ## Greasy hands

// Butet braces on Bambang, and one friend has this much grease on them.
fn two_high(greasy: Friend, shirt: Int, hands: Int) -> Round {
  var round = stacked([:bambang, :butet])
  round.team.grease = smeared(round.team.grease, greasy, shirt, hands)
  round
}

fn hands_and_shirt(round: Round, friend: Friend) -> (Int, Int) {
  (round.team.grease.on_hands(friend), round.team.grease.on_shirt(friend))
}

test "wiping on the ground gets a shirt and hands clean" {
  var round = Round(:lane)
  stack_and_wipe(edit round, :wayan, 5)
  round.give(:wayan, :down)
  run(edit round, 1)
  round.give(:wayan, :wipe)
  run(edit round, 5)
  grease = round.team.grease
  expect grease.on_shirt(:wayan) == 0 and grease.on_hands(:wayan) == 0
  expect grease.ground > 100_000 and grease.ground == grease.total - grease.bands.sum()
}

test "a rest in the stack wipes the hands on the shirt, and they stay clean until it ends" {
  var round = two_high(:butet, 160_000, 10_000)
  round.give(:butet, :rest)
  expect round.team.grip(:butet) == 15
  round.tick()
  expect hands_and_shirt(round, :butet) == (9880, 160_120)
  wait_ticks(edit round, 19)
  expect hands_and_shirt(round, :butet) == (7600, 162_400) and round.team.grip(:butet) == 17
  wait_ticks(edit round, 63)
  expect hands_and_shirt(round, :butet) == (40, 169_960)
  round.tick()
  expect hands_and_shirt(round, :butet) == (0, 170_000) and round.team.grip(:butet) == 21
  run(edit round, 5)
  expect hands_and_shirt(round, :butet) == (0, 170_000) and round.team.grip(:butet) == 21

  round.give(:butet, :brace)
  run(edit round, 1)
  expect hands_and_shirt(round, :butet) == (200, 169_800) and round.falls == 0
}

test "the base wipes their hands too" {
  var round = two_high(:bambang, 160_000, 10_000)
  round.give(:bambang, :rest)
  run(edit round, 1)
  expect hands_and_shirt(round, :bambang) == (7600, 162_400) and round.falls == 0
}

test "the shirt still seeps for an anchor, and in a rest on the ground or the tower's back" {
  (footing, place, order) = each(
    (Footing.ground, Place.ground, Order.rest),
    (Footing.anchor, Place.ground, Order.anchor),
    (Footing.back, Place.clinging(100), Order.rest),
  )
  var round = two_high(:wayan, 170_000, 5000)
  round.team.tower.move(:wayan, place)
  round.give(:wayan, order)
  run(edit round, 1)
  expect round.team.footing(:wayan) == footing and round.falls == 0
  expect hands_and_shirt(round, :wayan) == (5200, 169_800)
}

test "the shirt seeps again as soon as a resting friend is left hanging, or is swapped out" {
  (helper, order) = each((Friend.bambang, Order.down), (Friend.agus, Order.swap(:butet)))
  var round = two_high(:butet, 160_000, 1000)
  round.give(:butet, :rest)
  run(edit round, 1)
  round.give(helper, order)
  while round.team.footing(:butet) is :stack { round.tick() }
  expect round.team.grease.on_hands(:butet) == 0 and round.team.climber(:butet).order == :rest
  round.tick()
  expect round.team.grease.on_hands(:butet) == 10
}

test "hands fill a nearly soaked shirt first, and only the rest drops to the ground" {
  var round = two_high(:butet, 319_830, 10_000)
  round.give(:butet, :rest)
  round.tick()
  expect hands_and_shirt(round, :butet) == (9880, 319_950) and round.team.grease.ground == 0
  round.tick()
  expect hands_and_shirt(round, :butet) == (9760, 320_000) and round.team.grease.ground == 70
}

test "five seconds' rest cleans the hands of someone who has wiped until their shirt is soaked" {
  var round = Round(:square)
  stack_and_wipe(edit round, :butet, 15)
  round.give(:butet, :down)
  run(edit round, 1)
  build(edit round, [:bambang])
  stack_and_wipe(edit round, :butet, 20)
  expect hands_and_shirt(round, :butet) == (10_000, 320_000)

  before = copy round.team.grease
  round.give(:butet, :rest)
  run(edit round, 5)
  expect hands_and_shirt(round, :butet) == (0, 320_000) and round.falls == 0
  expect round.team.grease.ground == before.ground + 10_000
  expect round.team.grease.bands == before.bands
}
