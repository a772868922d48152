import ./helpers { stacked_team }
import ./climber { Climber, Order }
import ./tower { Place }

// Where Dewi is after one move on a 6 m pole, and what she's then doing. The tower's top is at
// 276 cm, and her feet can go up to 455 cm.
fn moved(from: Place, order: Order, ticks: Int = 0) -> (Place, Order) {
  var team = stacked_team([:bambang, :butet], 0)
  team.tower.move(:dewi, from)
  team.climber(:dewi) = Climber { order, ticks }
  move_team(edit team, [], 600)
  (team.tower.place(:dewi), team.climber(:dewi).order)
}

test "a climb starts with a run-up, is quick over the tower's back, and is slow above it" {
  expect moved(:ground, :climb, ticks: 13) == (:ground, :climb)
  expect moved(:ground, :climb, ticks: 14) == (:clinging(0), :climb)
  expect moved(:clinging(100), :climb) == (:clinging(104), :climb)
  expect moved(:clinging(275), :climb) == (:clinging(276), :climb)
  expect moved(:clinging(276), :climb) == (:stacked(2), :brace)
  expect moved(:clinging(277), :climb) == (:clinging(278), :climb)
}

test "a climb ends in a brace at the top of the pole" {
  expect moved(:clinging(454), :climb) == (:clinging(455), :climb)
  expect moved(:clinging(455), :climb) == (:clinging(455), :brace)
}

test "a rest lowers someone who's hanging onto the shoulders, and moves nobody else" {
  expect moved(:clinging(300), :rest) == (:clinging(296), :rest)
  expect moved(:clinging(277), :rest) == (:clinging(276), :rest)
  expect moved(:clinging(276), :rest) == (:stacked(2), :rest)
  expect moved(:clinging(100), :rest) == (:clinging(100), :rest)
  expect moved(:clinging(300), :brace) == (:clinging(300), :brace)
}

test "coming down is slower than falling, and both end in a rest" {
  expect moved(:clinging(100), :down) == (:descending(100), :down)
  expect moved(:descending(100), :down) == (:descending(91), :down)
  expect moved(:descending(1), :down) == (:descending(0), :down)
  expect moved(:descending(0), :down) == (:ground, :rest)
  expect moved(:falling(100), :climb) == (:falling(85), :climb)
  expect moved(:falling(0), :climb) == (:sprawled, :rest)
}

test "a helper climbs to the tired friend's feet, and turns back if that friend isn't in the stack" {
  expect moved(:clinging(100), :swap(:butet)) == (:clinging(104), :swap(:butet))
  expect moved(:clinging(141), :swap(:butet)) == (:clinging(142), :swap(:butet))
  expect moved(:clinging(142), :swap(:butet)) == (:stacked(1), :brace)
  expect moved(:clinging(100), :swap(:agus)) == (:descending(100), :swap(:agus))
}

test "someone who was told to climb braces instead, if a friend has got onto their shoulders" {
  var team = stacked_team([:bambang, :butet], 0)
  team.climber(:bambang).begin(:climb)
  move_team(edit team, [], 600)
  expect team.tower.stack == [:bambang, :butet] and team.climber(:bambang).order == :brace
}
