test "reach is measured in a straight line from the shoulders to the prize's edge" {
  // Butet's arm and the tin's radius come to 90 cm, and 54, 72 and 90 make a right triangle.
  tin = Hung { prize: :crackers, out: -54, height: 500 }
  expect tin.is_in_reach(:butet, 428) and not tin.is_in_reach(:butet, 427)
  expect tin.is_in_reach(:butet, 572) and not tin.is_in_reach(:butet, 573)
  expect not tin.is_in_reach(:ujang, 428)
}

fn three_prizes() -> Prizes {
  Prizes([
    Hung { prize: :kettle, out: 50, height: 400 },
    Hung { prize: :fan, out: -50, height: 400 },
    Hung { prize: :cooker, out: 50, height: 600 },
  ])
}

test "the best prize in reach comes first, and a taken one isn't offered again" {
  var prizes = three_prizes()
  expect prizes.best_for(:dewi, 400) == 1
  prizes.award(1, :dewi, 400)
  expect prizes.best_for(:agus, 400) == 0
  prizes.award(0, :agus, 400)
  expect prizes.best_for(:agus, 400) is none
  expect prizes.rupiah_won() == 400_000 and prizes.rupiah_in_all() == 800_000
}

test "stars are for something, for half and for everything" {
  var prizes = three_prizes()
  expect prizes.stars() == 0
  prizes.award(1, :dewi, 400)
  expect prizes.stars() == 1
  prizes.award(0, :dewi, 400)
  expect prizes.stars() == 2
  prizes.award(2, :dewi, 600)
  expect prizes.stars() == 3
}

test "just under half by value is one star, however many prizes that is" {
  var prizes = Prizes([Prize.fan, Prize.noodles, Prize.cooker].map(prize => Hung {
    prize,
    out: 0,
    height: 400,
  }))

  prizes.award(0, :dewi, 400)
  prizes.award(1, :dewi, 400)
  expect prizes.rupiah_won() == 360_000 and prizes.stars() == 1
}
