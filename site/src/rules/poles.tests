import ./friends { Friend }

test "the grease thickens from the foot of a pole to a full coat at its top" {
  grease = Pole.lane.grease()
  expect grease.bands.size == 30
  expect grease.on_pole(0) == 24_000 and grease.on_pole(599) == 40_000
}

test "anyone can reach any prize from somewhere on the pole, and none from the ground" {
  pole = each(Pole.lane, Pole.square, Pole.final)
  for hung in pole.prizes().all {
    expect hung.taker is none
    for friend in Friend.all {
      expect hung.is_in_reach(friend, min(hung.height, pole.height - 20))
      expect not hung.is_in_reach(friend, friend.shoulders)
    }
  }
}

// The photo finds each prize's place by its kind.
test "no pole has two of the same prize" {
  prizes = each(Pole.lane, Pole.square, Pole.final).prizes().all.map(hung => hung.prize)
  expect Set.of(prizes).size == prizes.size
}
