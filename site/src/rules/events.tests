test "a collapse is told from the first slip to the last landing" {
  var round = Round(:lane), events = List<Event>()
  for tick in 0..200 {
    if tick == 0 { round.give(:dewi, :climb) }
    if tick == 20 { round.give(:agus, :climb) }
    if tick == 100 { round.give(:dewi, :down) }
    before = copy round
    round.tick()
    events.append(between(before, round))
  }

  expect events == [:stood(:dewi, 0), :stood(:agus, 1), :slipped(:agus), :landed(:agus)]
}
