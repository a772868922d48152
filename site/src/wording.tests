import ./rules/helpers { run, stacked, stacked_team }
import ./rules/grease { full_coat }

test "a slip of the grip is explained with what was needed and what there was" {
  var team = stacked_team([], full_coat)
  expect slip(team, :dewi) is none
  team.tower.move(:dewi, :clinging(100))
  expect slip(team, :dewi) == "Dewi needed 52 kg of grip, and only had 18."
}

test "the story counts everyone who tumbled, and all of the grease that has left the pole" {
  var round = stacked([:bambang, :dewi, :ujang], pole: :final)
  round.give(:bambang, :down)
  run(edit round, 3)
  grease = round.team.grease
  wiped = grease.total / 1000 - grease.bands.sum() / 1000
  expect wiped > 50 and grease.ground == 0
  expect story(round) == "0:10 of climbing, 2 tumbles, and {wiped} g of grease off the pole."
}

test "a figure turns yellow and then red well before anyone slips" {
  expect [68, 69, 87, 88].map(demand => worry(demand, 100)) == [:safe, :tight, :tight, :critical]
}
