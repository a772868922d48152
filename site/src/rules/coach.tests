import random
import ./commands { Command, call_for }

// Plays to the end, and looks up to follow the advice once in so many ticks.
fn follow_advice(pole: Pole, delay: Int) -> Round {
  var round = Round(pole)
  while not round.is_over() {
    if round.ticks % delay == 0 { follow(edit round) }
    round.tick()
  }

  round
}

test "following the advice clears the first pole without a fall, however quickly it's followed" {
  round = follow_advice(:lane, each(5, 20, 40, 60))
  expect round.prizes.stars() == 3 and round.falls == 0
}

test "the taller poles can be cleared too, after a collapse or two" {
  round = follow_advice(each(Pole.square, Pole.final), 5)
  expect round.prizes.stars() == 3 and round.falls > 0
}

test "a tower that's rushed up a pole that nobody has wiped comes down before it gets the flag" {
  var round = Round(:lane)
  for friend in [Friend.bambang, Friend.butet, Friend.agus, Friend.wayan] {
    round.give(friend, :climb)
  }

  while round.falls == 0 and not round.is_over() {
    round.give(:wayan, if round.team.footing(:wayan) is :stack { :grab } else { :climb })
    round.tick()
  }

  expect round.falls > 0 and round.prizes.won().is_empty()
}

fn has_button(round: Round, call: (Friend, Order)) -> Bool {
  Friend.all.any(friend => Command.all.any(command => call_for(round, friend, command) == call))
}

// The tips get the team up among the prizes, where random presses alone would seldom be.
test "however a player strays from the tips, each one lights a button that can be pressed" (
  pole: Pole,
  seed: u64,
) {
  set_time_limit(2m)
  var round = Round(pole), dice = random.new(seed)
  while round.ticks < 90 * ticks_a_second and not round.is_over() {
    if dice.below(8) == 0 {
      friend = Friend.all[dice.below(Friend.all.size)]
      command = Command.all[dice.below(Command.all.size)]
      if call_for(round, friend, command) is some((who, order)) { round.give(who, order) }
    } else if advise(round).call is some(call) {
      expect has_button(round, call)
      round.give(call.0, call.1)
    }

    for _ in 0..10 { round.tick() }
  }
}
