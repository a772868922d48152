import ./helpers { anchored_by, loaded_base, loads, run, stacked, stacked_team, wander }
import ./grease { full_coat }
import ./poles { Pole }
import ./round { set_legs }
import ./way_up { below, would_overload }

// Whom Swap prefers among these candidates, leaving aside who's safe. recorded_rounds.tests uses it
// too.
pub fn preferred(team: Team, candidates: [Friend], tired: Friend) -> Friend? {
  var left = candidates.sorted_by(friend => (friend.weight - tired.weight).abs())
  bearable = left.filter(friend => not after_swap.would_a_share_be_too_much(team, friend, tired))
  if not bearable.is_empty() { left = bearable }
  left.first_where(friend => after_swap.would_have_strength_to_spare(team, friend, tired))
    else left.first()
}

fn three_high() -> Round { stacked([:bambang, :agus, :dewi]) }

test "a swap that's asked of someone in the tower calls up the friend who is most like them" {
  round = three_high()
  expect call_for(round, :bambang, :swap) == (Friend.butet, Order.swap(:bambang))
  expect call_for(round, :dewi, :swap) == (Friend.wayan, Order.swap(:dewi))
}

test "a swap that's asked of someone on the ground relieves whoever is nearest to slipping" {
  round = three_high()
  expect round.team.strain(:agus) > max(round.team.strain(:bambang), round.team.strain(:dewi))
  expect call_for(round, :butet, :swap) == (Friend.butet, Order.swap(:agus))
}

test "a swap passes over the friend who is most like them, if the load would be too much" {
  var team = stacked_team([:butet, :agus, :dewi], full_coat)
  team.climber(:dewi).begin(:rest)
  team.climber(:agus).begin(:rest)

  // Bambang is the nearest in weight. The load is 120 kg, which is 80% of 150.
  team.climber(:bambang).legs = 47_700
  expect team.strength(:bambang) == 151 and substitute_for(team, :butet) == :bambang
  expect after_swap.would_have_strength_to_spare(team, :bambang, :butet)
  team.climber(:bambang).legs = 47_000
  expect team.strength(:bambang) == 148
    and not after_swap.would_have_strength_to_spare(team, :bambang, :butet)
  var braced = copy team
  braced.climber(:bambang).begin(:brace)
  braced.climber(:bambang).legs = 36_000
  expect braced.strength(:bambang) == 150
    and after_swap.would_have_strength_to_spare(braced, :bambang, :butet)

  // Without Dewi it's 68 kg, which Wayan can bear and Bambang now can't.
  team.tower.move(:dewi, :sprawled)
  team.climber(:bambang).legs = 0
  expect substitute_for(team, :butet) == :wayan
}

test "a swap passes over a helper who's too heavy for those on the way up" {
  var round = stacked([:wayan, :butet])
  round.give(:butet, :rest)
  run(edit round, 2)
  expect (round.team.load(:wayan), round.team.strength(:wayan)) == (76, 142)
  expect call_for(round, :butet, :swap) == (Friend.dewi, Order.swap(:butet))

  round.give(:dewi, :swap(:butet))
  var most = 0
  for _ in 0..100 {
    most = max(most, round.team.load(:wayan))
    round.tick()
  }

  expect most == 128 and round.falls == 0 and round.team.tower.stack == [:wayan, :dewi]
}

test "a swap sends the nearest in weight if nobody is too heavy, and also if everybody is" {
  (base, tired, helper) = each((Friend.bambang, Friend.butet, Friend.agus), (:ujang, :dewi, :wayan))
  var round = stacked([base, tired])
  run(edit round, 1)
  expect call_for(round, tired, :swap) == (helper, Order.swap(tired))
}

test "a swap calls up nobody who is in the tower, or already on the way" {
  var round = three_high()
  round.give(:agus, :rest)
  round.give(:butet, :climb)
  expect call_for(round, :bambang, :swap) == (Friend.wayan, Order.swap(:bambang))
}

test "asking twice doesn't send a second friend" {
  var round = three_high()
  round.give(:butet, :swap(:bambang))
  expect call_for(round, :bambang, :swap) is none
}

test "asking a helper twice doesn't send them to someone else" {
  var round = three_high()
  round.give(:butet, :swap(:agus))
  expect call_for(round, :butet, :swap) == (Friend.butet, Order.swap(:agus))
}

test "another helper can be sent as soon as the first one slips" {
  var team = stacked_team([:bambang, :agus], full_coat)
  team.climber(:butet).begin(:swap(:agus))
  team.tower.move(:butet, :clinging(100))
  expect substitute_for(team, :agus) is none and next_to_relieve(team) == :bambang
  team.tower.move(:butet, :falling(100))
  expect substitute_for(team, :agus) == :wayan and next_to_relieve(team) == :agus
}

test "there's no swap with nobody in the tower" {
  expect call_for(Round(:lane), :butet, :swap) is none
}

test "a swap is reckless if the newcomer couldn't bear the load" {
  round = three_high()
  expect round.is_reckless(:ujang, :swap(:bambang))
    and not round.is_reckless(:butet, :swap(:bambang))
}

test "a swap is judged by what the newcomer can bear once they're bracing" {
  // Dewi bears 110 kg when she braces, and 96 kg as she stands resting.
  var round = stacked([:bambang, :wayan, :ujang])
  round.give(:wayan, :rest)
  round.give(:ujang, :rest)
  expect round.team.load(:bambang) == 104 and not round.is_reckless(:dewi, :swap(:bambang))
}

test "every other button gives the order that it names, if that can be given" {
  round = three_high()
  for (command, order) in [
    (Command.climb, Order.climb),
    (Command.brace, Order.brace),
    (Command.wipe, Order.wipe),
    (Command.rest, Order.rest),
    (Command.grab, Order.grab),
    (Command.down, Order.down),
  ] {
    expect call_for(round, :dewi, command) == (Friend.dewi, order)
  }

  expect call_for(round, :ujang, :brace) is none
  expect call_for(round, :ujang, :anchor) == (Friend.ujang, Order.anchor)
}

// Dewi has relieved Bambang, with Wayan as her anchor.
fn light_base() -> Round {
  var round = anchored_by([:wayan])
  round.give(:dewi, :swap(:bambang))
  run(edit round, 1)
  round
}

test "with an anchor, a lighter friend can relieve the base, and the anchor isn't the one sent" {
  round = anchored_by([:wayan])
  expect call_for(round, :bambang, :swap) == (Friend.dewi, Order.swap(:bambang))
  expect not round.is_reckless(:dewi, :swap(:bambang))
  expect loaded_base().is_reckless(:dewi, :swap(:bambang))
  expect loads(light_base()) == [0, 68, 0, 81, 63, 0] and light_base().falls == 0
}

test "someone on the way to anchor isn't sent either, and is counted on to have arrived" {
  var round = loaded_base()
  round.give(:wayan, :anchor)
  expect call_for(round, :bambang, :swap) == (Friend.dewi, Order.swap(:bambang))
  expect not round.is_reckless(:dewi, :swap(:bambang))
  round.give(:dewi, :swap(:bambang))
  run(edit round, 1)
  expect loads(round) == [0, 68, 0, 81, 63, 0] and round.falls == 0
}

test "leaving is reckless for an anchor whom the base can't do without, and the base then falls" {
  var round = light_base()
  order = each(Order.rest, Order.climb, Order.wipe, Order.swap(:butet))
  expect round.is_reckless(:wayan, order)
  round.give(:wayan, order)
  expect round.team.load(:dewi) == 144 and not round.team.is_falling(:dewi)
  round.tick()
  expect round.team.is_falling(:dewi) and round.falls == 1
  expect round.team.footing(:wayan) == :ground
}

test "leaving is reckless if it's the other anchor who would slip, and isn't if nobody would" {
  var round = anchored_by([:wayan, :dewi])
  order = each(Order.rest, Order.climb, Order.wipe, Order.swap(:agus))
  expect not round.is_reckless(:wayan, order)

  // She can bear 38 kg, and her share would go from 30 kg to 42.
  set_legs(edit round, :dewi, 0)
  expect not round.team.is_anyone_slipping() and round.is_reckless(:wayan, order)
}

test "Swap on an anchor's own card sends them to help, and they can't lean on themselves" {
  round = anchored_by([:dewi])
  expect call_for(round, :dewi, :swap)
    == (Friend.dewi, Order.swap(next_to_relieve(round.team) else never))
  expect round.is_reckless(:dewi, :swap(:bambang))
}

test "a swap is reckless if an anchor's share afterward is past their strength, and not if it's at it" {
  // With Dewi as the base, Wayan's share is 81 kg.
  (legs, strength, is_reckless) = each((33_000, 81, false), (31_000, 79, true))
  var round = anchored_by([:wayan])
  set_legs(edit round, :wayan, legs)
  expect round.team.strength(:wayan) == strength
  expect round.is_reckless(:dewi, :swap(:bambang)) == is_reckless
}

test "a swap passes over a helper who would leave an anchor with too much" {
  // Dewi is nearer to Agus in weight. Of 120 kg, Wayan would bear 68 beside her and 42 beside
  // Bambang.
  var team = stacked_team([:agus, :butet, :ujang], full_coat)
  for friend in [Friend.butet, :ujang] { team.climber(friend).begin(:rest) }
  team.climber(:wayan).begin(:anchor)
  expect substitute_for(team, :agus) == :dewi

  // 68 kg is just within 80% of 85, and 42 kg is more than 80% of 50.
  for (legs, strength, helper) in [
    (37_000, 85, Friend.dewi),
    (36_000, 84, Friend.bambang),
    (0, 50, Friend.bambang),
  ] {
    team.climber(:wayan).legs = legs
    expect team.strength(:wayan) == strength and substitute_for(team, :agus) == helper
  }
}

test "a swap higher up is reckless if the heavier friend would be too much for an anchor" {
  var round = stacked([:agus, :butet, :ujang])
  round.give(:dewi, :anchor)
  run(edit round, 1)
  expect not round.is_reckless(:bambang, :swap(:ujang))
  set_legs(edit round, :dewi, 0)
  expect not round.team.is_anyone_slipping() and round.is_reckless(:bambang, :swap(:ujang))
}

test "whatever the player has done, Swap sends a safe helper if one is free" (
  pole: Pole,
  seed: u64,
) {
  set_time_limit(2m)
  wander(pole, seed, round => {
    team = round.team
    free = Friend.all.filter(friend => is_free(team, friend))
    for tired in team.tower.stack {
      (helper, _) = call_for(round, tired, :swap) else continue
      safe = free.filter(
        friend => not would_overload(team, friend, below(team, tired))
          and not round.is_reckless(friend, :swap(tired))
      )
      expect helper == preferred(team, if safe.is_empty() { free } else { safe }, tired)
    }
  })
}
