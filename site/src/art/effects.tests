test "every effect is cleared away in the end" {
  var effects = Effects()
  for spray in Spray.all { effects.spray(spray, at(0.0, 100.0)) }
  effects.shout("Hup!", at(0.0, 100.0))
  effects.advance(0.1)
  expect effects.specks.size == 73 and effects.shouts.size == 1
  effects.advance(3.0)
  expect effects.specks.is_empty() and effects.shouts.is_empty()
}
