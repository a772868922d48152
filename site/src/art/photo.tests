import /site/src/rules/poles { Pole }

test "every pole has few enough small prizes for each to be held up" {
  prizes = each(Pole.lane, Pole.square, Pole.final).prizes().all
  expect prizes.count(hung => not is_bulky(hung.prize)) <= lineup.size
}
