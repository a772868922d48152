test "each pole's record is saved under the name that earlier versions of the page used" {
  var records = Records {}
  for seconds, pole in Pole.all {
    _ = records.enter(pole, Score { rupiah: 9, stars: 1, seconds })
  }

  scores = ["lane", "square", "final"].map(name => records.by_pole.get(name)?.seconds)
  expect scores == [0, 1, 2]
}

test "more winnings are a record, and so is clearing the pole sooner" {
  var records = Records {}
  expect not records.enter(:lane, Score { rupiah: 0, stars: 0, seconds: 5 })
  expect records.enter(:lane, Score { rupiah: 65_000, stars: 1, seconds: 90 })
  expect not records.enter(:lane, Score { rupiah: 65_000, stars: 1, seconds: 20 })
  expect records.enter(:lane, Score { rupiah: 1_865_000, stars: 3, seconds: 90 })
  expect not records.enter(:lane, Score { rupiah: 1_865_000, stars: 3, seconds: 90 })
  expect records.enter(:lane, Score { rupiah: 1_865_000, stars: 3, seconds: 89 })
  expect records.best(:square) is none
}
