import ./helpers { tower_of }

test "each friend stands on the shoulders underneath" {
  tower = tower_of([:bambang, :agus, :dewi])
  expect Friend.all.map(friend => tower.feet(friend)) == [0, 0, 142, 0, 288, 0]
  expect tower.top() == 418 and tower.shoulders(:dewi) == 418
}

test "when someone leaves the middle, those above are left hanging where they were" {
  var tower = tower_of([:bambang, :agus, :dewi, :ujang])
  tower.move(:agus, :falling(142))
  expect tower.stack == [:bambang]
  expect tower.place(:dewi) == :clinging(288) and tower.place(:ujang) == :clinging(418)
  expect tower.is_hanging(:dewi) and not tower.is_hanging(:agus)
}

test "someone below the top of the stack is on its back, and isn't hanging" {
  var tower = tower_of([:bambang])
  tower.move(:dewi, :clinging(142))
  expect not tower.is_hanging(:dewi)
  tower.move(:dewi, :clinging(143))
  expect tower.is_hanging(:dewi)
}

test "a swap keeps everyone else in the stack, on the new shoulders" {
  var tower = tower_of([:bambang, :agus, :dewi])
  tower.move(:butet, :clinging(0))
  tower.swap(:butet, :bambang)
  expect tower.stack == [:butet, :agus, :dewi] and tower.feet(:dewi) == 280
  expect tower.place(:bambang) == :descending(0)
}
