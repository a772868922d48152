// Steps that the tests of the rules share. A helper that writes a module's own fields has to be in
// that module's tests, and is at the top of them.
import random { Rng }
import ./climber { ticks_a_second }
import ./coach
import ./commands { Command, call_for }
import ./friends { Friend }
import ./grease { Grease, Milligrams }
import ./poles { Pole }
import ./round { Round }
import ./team { Team }
import ./tower { Tower }

// ## Standing friends up, with no round

pub fn tower_of(stack: [Friend]) -> Tower {
  var tower = Tower()
  for friend in stack {
    tower.move(friend, :clinging(tower.top()))
    tower.join(friend)
  }

  tower
}

// A team that's stacked and bracing, on a pole that has the same coat all the way up.
pub fn stacked_team(stack: [Friend], coat: Milligrams) -> Team {
  var team = Team { ..Team(Grease(List.filled(40, coat))), tower: tower_of(stack) }
  for friend in stack { team.climber(friend).begin(:brace) }
  team
}

// ## Playing a round

pub fn wait_ticks(edit round: Round, ticks: Int) {
  for _ in 0..ticks { round.tick() }
}

pub fn run(edit round: Round, seconds: Int) { wait_ticks(edit round, seconds * ticks_a_second) }

// Sends each friend up in turn, and waits until they're in place.
pub fn build(edit round: Round, stack: [Friend]) {
  build_by(edit round, stack, (edit it) => it.tick())
}

// The same, for a caller who has more to do in each tick.
pub fn build_by(edit round: Round, stack: [Friend], step: fn(edit Round)) {
  for friend in stack {
    round.give(friend, :climb)
    while round.team.climber(friend).order is :climb and not round.is_over() { step(edit round) }
  }
}

// A new round in which these friends have just been stacked.
pub fn stacked(stack: [Friend], pole: Pole = :lane) -> Round {
  var round = Round(pole)
  build(edit round, stack)
  round
}

// They're still wiping afterward.
pub fn stack_and_wipe(edit round: Round, friend: Friend, seconds: Int) {
  build(edit round, [friend])
  round.give(friend, :wipe)
  run(edit round, seconds)
}

// Bambang braces under Butet and Agus, who have wiped and are resting, so he bears 144 kg.
pub fn loaded_base() -> Round {
  var round = stacked([:bambang])
  for friend in [Friend.butet, :agus] {
    stack_and_wipe(edit round, friend, 5)
    round.give(friend, :rest)
  }

  round
}

// The same, a second after these friends were told to anchor.
pub fn anchored_by(anchors: [Friend]) -> Round {
  var round = loaded_base()
  for friend in anchors { round.give(friend, :anchor) }
  run(edit round, 1)
  round
}

// From Bambang to Ujang.
pub fn loads(round: Round) -> List<Int> { Friend.all.map(friend => round.team.load(friend)) }

// ## Players

// One tick, for a player who follows the tip once in `pace` ticks. `phase` says in which of them.
pub fn tick_by_tips(edit round: Round, pace: Int, phase: Int = 0) {
  if round.ticks % pace == phase { coach.follow(edit round) }
  round.tick()
}

pub fn finish_by_tips(edit round: Round, pace: Int) {
  while not round.is_over() { tick_by_tips(edit round, pace) }
}

// Presses any button on any card.
pub fn press_at_random(edit round: Round, edit dice: Rng) {
  friend = Friend.all[dice.below(Friend.all.size)]
  command = Command.all[dice.below(Command.all.size)]
  if call_for(round, friend, command) is some((who, order)) { round.give(who, order) }
}

// Plays a whole round, and calls `look` before each press. The player stacks a few friends in any
// order, and then follows the tips at an uneven pace, with many stray presses or a few.
pub fn wander(pole: Pole, seed: u64, look: fn(Round)) {
  var dice = random.new(seed), friends = Friend.all.map(friend => friend)
  dice.shuffle(edit friends)
  var round = stacked(friends[..dice.below(5)], pole: pole)
  odds_of_straying = [2, 8, 40][dice.below(3)]
  while not round.is_over() {
    look(round)
    if dice.below(odds_of_straying) == 0 {
      press_at_random(edit round, edit dice)
    } else {
      coach.follow(edit round)
    }

    wait_ticks(edit round, dice.below(20))
  }
}
