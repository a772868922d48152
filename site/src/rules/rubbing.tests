import ./helpers { stacked_team }
import ./climber { Order }
import ./grease { full_coat }
import ./tower { Place }

// Each band that Agus rubs in a tick beside a tower of two, and how much he takes off it.
fn rubbed(place: Place, order: Order) -> List<(Int, Int)> {
  var team = stacked_team([:bambang, :butet], full_coat)
  team.tower.move(:agus, place)
  team.climber(:agus).begin(order)
  rub(edit team, :agus)

  var taken = List<(Int, Int)>()
  for band, left in team.grease.bands {
    if left != full_coat { taken.push((band, full_coat - left)) }
  }

  taken
}

fn evenly(first: Int, last: Int, amount: Int) -> List<(Int, Int)> {
  List.filled_by(last - first + 1, i => (first + i, amount))
}

test "a wipe covers the pole from the chest to the fingertips" {
  // With his feet at 112 cm, Agus's chest is at 228 cm and his fingertips are at 340 cm.
  expect rubbed(:clinging(112), :wipe) == evenly(11, 17, 360)
  expect rubbed(:clinging(111), :wipe) == evenly(11, 16, 360)
  expect rubbed(:clinging(103), :wipe) == evenly(10, 16, 360)
  expect rubbed(:clinging(104), :wipe) == evenly(11, 16, 360)
}

test "a wipe stops at the top of the pole" {
  expect rubbed(:clinging(630), :wipe) == evenly(37, 39, 360)
}

test "sliding rubs hardest, whatever the order was, but only what's hugged" {
  for order in [Order.wipe, :brace] {
    expect rubbed(:falling(114), order) == evenly(11, 14, 1400)
    expect rubbed(:descending(113), order) == evenly(11, 13, 1400)
  }
}

test "hanging rubs a little, and nothing else rubs the pole at all" {
  expect rubbed(:clinging(277), :climb) == evenly(19, 22, 80)
  expect rubbed(:clinging(293), :brace) == evenly(20, 22, 80)
  expect rubbed(:clinging(276), :climb).is_empty()
  expect rubbed(:ground, :wipe).is_empty() and rubbed(:sprawled, :wipe).is_empty()
}

test "a soaked shirt stops a wipe and a hanger's rubbing, and drips nothing" {
  var team = stacked_team([], 320_000)
  team.grease.wipe(0, :agus, 320_000)
  team.tower.move(:agus, :clinging(100))
  team.climber(:agus).begin(each(Order.wipe, Order.brace))
  before = copy team.grease
  rub(edit team, :agus)
  expect team.grease.bands == before.bands and team.grease.ground == 0
}

test "even the last milligram can be wiped off" {
  var team = stacked_team([:agus], 1)
  team.climber(:agus).begin(:wipe)
  rub(edit team, :agus)
  expect team.grease.on_pole(146) == 0
}

test "a dirty shirt seeps onto the hands anywhere, and is only cleaned by wiping on the ground" {
  for (place, order, shirt, hands, ground) in [
    (Place.ground, Order.rest, 39_998, 2, 0),
    (Place.sprawled, Order.wipe, 39_998, 2, 0),
    (Place.clinging(0), Order.brace, 39_998, 2, 0),
    (Place.ground, Order.wipe, 37_498, 2, 2500),
  ] {
    var team = stacked_team([], full_coat)
    team.grease.wipe(30, :agus, full_coat)
    team.tower.move(:agus, place)
    team.climber(:agus).begin(order)
    rub(edit team, :agus)
    expect team.grease.on_shirt(:agus) == shirt and team.grease.on_hands(:agus) == hands
    expect team.grease.ground == ground
  }
}
