import ./helpers { anchored_by, stacked }
import ./round { set_legs }

test "a collapse is told from the first slip to the last landing" {
  var round = Round(:lane), events = List<Event>()
  for tick in 0..200 {
    if tick == 0 { round.give(:dewi, :climb) }
    if tick == 20 { round.give(:agus, :climb) }
    if tick == 100 { round.give(:dewi, :down) }
    before = copy round
    round.tick()
    events.append(between(before, round))
  }

  expect events == [:stood(:dewi, 0), :stood(:agus, 1), :slipped(:agus), :landed(:agus)]
}

test "each prize is announced once, with its taker" {
  var round = stacked([:bambang, :butet, :dewi]), events = List<Event>()
  round.give(:dewi, :grab)
  for _ in 0..100 {
    before = copy round
    round.tick()
    events.append(between(before, round))
  }

  expect events == [:took(:dewi, :sandals), :took(:dewi, :crackers)]
}

test "an anchor's slip is announced like any other" {
  var round = anchored_by([:dewi])
  set_legs(edit round, :dewi, 0)
  before = copy round
  round.tick()
  expect between(before, round) == [:slipped(:dewi)]
}
