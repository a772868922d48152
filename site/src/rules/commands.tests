import random
import ./grease { full_coat }
import ./poles { Pole }
import ./round { build }
import ./team { stacked_team }

fn three_high() -> Round {
  var round = Round(:lane)
  build(edit round, [:bambang, :agus, :dewi])
  round
}

test "a swap that's asked of someone in the tower calls up the friend who is most like them" {
  round = three_high()
  expect call_for(round, :bambang, :swap) == (Friend.butet, Order.swap(:bambang))
  expect call_for(round, :dewi, :swap) == (Friend.wayan, Order.swap(:dewi))
}

test "a swap that's asked of someone on the ground relieves whoever is nearest to slipping" {
  round = three_high()
  expect round.team.strain(:agus) > max(round.team.strain(:bambang), round.team.strain(:dewi))
  expect call_for(round, :butet, :swap) == (Friend.butet, Order.swap(:agus))
}

test "a swap passes over the friend who is most like them, if the load would be too much" {
  var team = stacked_team([:butet, :agus, :dewi], full_coat)
  team.climber(:dewi).begin(:rest)
  team.climber(:agus).begin(:rest)

  // Bambang is the nearest in weight. The load is 120 kg, which is 80% of 150.
  team.climber(:bambang).legs = 47_700
  expect team.strength(:bambang) == 151 and substitute_for(team, :butet) == :bambang
  expect can_stand_in(team, :bambang, :butet)
  team.climber(:bambang).legs = 47_000
  expect team.strength(:bambang) == 148 and not can_stand_in(team, :bambang, :butet)
  var braced = copy team
  braced.climber(:bambang).begin(:brace)
  braced.climber(:bambang).legs = 36_000
  expect braced.strength(:bambang) == 150 and can_stand_in(braced, :bambang, :butet)

  // Without Dewi it's 68 kg, which Wayan can bear and Bambang now can't.
  team.tower.move(:dewi, :sprawled)
  team.climber(:bambang).legs = 0
  expect substitute_for(team, :butet) == :wayan
}

test "a swap calls up nobody who is in the tower, or already on the way" {
  var round = three_high()
  round.give(:agus, :rest)
  round.give(:butet, :climb)
  expect call_for(round, :bambang, :swap) == (Friend.wayan, Order.swap(:bambang))
}

test "asking twice doesn't send a second friend" {
  var round = three_high()
  round.give(:butet, :swap(:bambang))
  expect call_for(round, :bambang, :swap) is none
}

test "asking a helper twice doesn't send them to someone else" {
  var round = three_high()
  round.give(:butet, :swap(:agus))
  expect call_for(round, :butet, :swap) == (Friend.butet, Order.swap(:agus))
}

test "another helper can be sent as soon as the first one slips" {
  var team = stacked_team([:bambang, :agus], full_coat)
  team.climber(:butet).begin(:swap(:agus))
  team.tower.move(:butet, :clinging(100))
  expect substitute_for(team, :agus) is none and next_to_relieve(team) == :bambang
  team.tower.move(:butet, :falling(100))
  expect substitute_for(team, :agus) == :wayan and next_to_relieve(team) == :agus
}

test "there's no swap with nobody in the tower" {
  expect call_for(Round(:lane), :butet, :swap) is none
}

test "a swap is reckless if the newcomer couldn't bear the load" {
  round = three_high()
  expect round.is_reckless(:ujang, :swap(:bambang))
    and not round.is_reckless(:butet, :swap(:bambang))
}

test "a swap is judged by what the newcomer can bear once they're bracing" {
  // Dewi bears 110 kg when she braces, and 96 kg as she stands resting.
  var round = Round(:lane)
  build(edit round, [:bambang, :wayan, :ujang])
  round.give(:wayan, :rest)
  round.give(:ujang, :rest)
  expect round.team.load(:bambang) == 104 and not round.is_reckless(:dewi, :swap(:bambang))
}

test "every other button gives the order that it names, if that can be given" {
  round = three_high()
  for (command, order) in [
    (Command.climb, Order.climb),
    (Command.brace, Order.brace),
    (Command.wipe, Order.wipe),
    (Command.rest, Order.rest),
    (Command.grab, Order.grab),
    (Command.down, Order.down),
  ] {
    expect call_for(round, :dewi, command) == (Friend.dewi, order)
  }

  expect call_for(round, :ujang, :brace) is none
}

// Every figure that a card shows, with who each button would send and whether it's striped.
fn figures(round: Round, buttons: [Command]) -> List<Int> {
  team = round.team
  var all: List<Int> = [round.falls, round.prizes.rupiah_won(), team.grease.bands.sum()]
  for friend in Friend.all {
    all.extend([team.tower.feet(friend), team.climber(friend).legs, team.climber(friend).arms])
    all.extend([team.load(friend), team.strength(friend), team.grip(friend)])
    all.extend([team.grip_needed(friend), team.grease.on_shirt(friend)])
    for button in buttons {
      (who, order) = call_for(round, friend, button) else continue
      all.extend([Int(button), Int(who), if round.is_reckless(who, order) { 1 } else { 0 }])
    }
  }

  all
}

// Presses buttons at random for a whole round, and boils down all that happened to one number.
fn fingerprint(pole: Pole, seed: u64) -> Int {
  buttons: List<Command> = [:climb, :brace, :wipe, :rest, :grab, :swap, :down]
  var round = Round(pole), dice = random.new(seed), digest = 0
  while not round.is_over() {
    if round.team.tower.stack.is_empty() { build(edit round, [:bambang, :butet, :wayan]) }
    (friend, button) = (Friend.all[dice.below(6)], buttons[dice.below(7)])
    if call_for(round, friend, button) is some((who, order)) { round.give(who, order) }
    for _ in 0..=dice.below(20) { round.tick() }
    for figure in figures(round, buttons) { digest = (digest * 31 + figure) % 1_000_000_007 }
  }

  digest
}

// These numbers were recorded before the game had anchors.
test "orders with no Anchor among them give the same rounds as they always have" {
  expect Pole.all.map(pole => fingerprint(pole, 1)) == [114_999_015, 559_874_283, 140_028_543]
  expect Pole.all.map(pole => fingerprint(pole, 2)) == [124_805_072, 91_852_225, 385_872_239]
}
