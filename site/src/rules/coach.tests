// Plays to the end, and looks up to follow the advice once in so many ticks.
fn follow_advice(pole: Pole, delay: Int) -> Round {
  var round = Round(pole)
  while not round.is_over() {
    if round.ticks % delay == 0 { follow(edit round) }
    round.tick()
  }

  round
}

test "following the advice clears the first pole without a fall, however quickly it's followed" {
  round = follow_advice(:lane, each(5, 20, 40, 60))
  expect round.prizes.stars() == 3 and round.falls == 0
}

test "the taller poles can be cleared too, after a collapse or two" {
  round = follow_advice(each(Pole.square, Pole.final), 5)
  expect round.prizes.stars() == 3 and round.falls > 0
}

test "a tower that's rushed up a pole that nobody has wiped comes down before it gets the flag" {
  var round = Round(:lane)
  for friend in [Friend.bambang, Friend.butet, Friend.agus, Friend.wayan] {
    round.give(friend, :climb)
  }

  while round.falls == 0 and not round.is_over() {
    round.give(:wayan, if round.team.footing(:wayan) is :stack { :grab } else { :climb })
    round.tick()
  }

  expect round.falls > 0 and round.prizes.won().is_empty()
}
