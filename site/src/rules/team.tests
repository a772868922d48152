import ./helpers { stacked_team }
import ./grease { Milligrams }
import ./poles { Pole }

test "on a greasy pole, nearly all of the weight goes down through the stack" {
  team = stacked_team([:bambang, :agus, :dewi], full_coat)

  // A full coat leaves a fifth of a hug, and bracing passes half of that to the pole.
  expect team.grip(:agus) == 16 and team.grip(:dewi) == 18
  expect team.load(:dewi) == 0
  expect team.load(:agus) == 52 - 9
  expect team.load(:bambang) == 68 + 52 - 8 - 9
}

test "a clean pole carries more, but only for those who brace" {
  var team = stacked_team([:bambang, :agus, :dewi], 0)
  expect team.load(:bambang) == 68 + 52 - 42 - 46
  team.climber(:agus).begin(:rest)
  expect team.load(:bambang) == 68 + 52 - 46
}

test "the pole never carries more than someone weighs" {
  team = stacked_team([:bambang, :ujang], 0)
  expect team.grip(:ujang) / 2 == 46 and team.friction(:ujang) == 44 and team.load(:bambang) == 0
}

test "someone on the tower's back weighs on those they've reached, and a hanger on nobody" {
  var team = stacked_team([:bambang, :agus], full_coat)
  team.climber(:agus).begin(:rest)
  for (feet, on_bambang, on_agus) in [(0, 68, 0), (142, 120, 0), (143, 120, 52), (289, 68, 0)] {
    team.tower.move(:dewi, :clinging(feet))
    expect (team.load(:bambang), team.load(:agus)) == (on_bambang, on_agus)
  }
}

test "legs give way one kilogram past their strength, and not at it" {
  var team = stacked_team([:ujang, :agus], full_coat)
  team.climber(:agus).begin(:rest)
  team.climber(:ujang).legs = 98_000
  expect team.strength(:ujang) == 68 and team.slip(:ujang) is none
  team.climber(:ujang).legs = 96_000
  expect team.strength(:ujang) == 67 and team.slip(:ujang) == :legs
}

test "hanging takes a grip of one's whole weight" {
  for (coat, grip, slips) in [(26_000, 44, false), (26_500, 43, true)] {
    var team = stacked_team([], coat)
    team.tower.move(:ujang, :clinging(100))
    expect team.grip(:ujang) == grip and (team.slip(:ujang) == :grip) == slips
  }
}

test "greasy hands, tired arms and a free hand each weaken a grip" {
  var team = stacked_team([:wayan], 0)
  team.grease = Grease([320_000])
  expect team.grip(:wayan) == 90
  team.grease.wipe(0, :wayan, 320_000)
  for _ in 0..1000 { team.grease.seep(:wayan) }
  expect team.grip(:wayan) == 67
  team.climber(:wayan).arms = 0
  expect team.grip(:wayan) == 30
  team.climber(:wayan).begin(:wipe)
  expect team.grip(:wayan) == 24
}

test "grip comes from the grease at the shoulders and in the band above, and from no other" {
  // Ujang's shoulders are at 120 cm, in the seventh band. One full band of the two leaves 60%.
  for (band, grip) in [(5, 92), (6, 55), (7, 55), (8, 92)] {
    var team = stacked_team([:ujang], 0)
    team.grease = Grease(List.filled_by(40, at => if at == band { full_coat } else { 0 }))
    expect team.grip(:ujang) == grip
  }

  var higher = stacked_team([], 0)
  higher.grease = Grease(List.filled_by(40, at => if at == 8 { full_coat } else { 0 }))
  higher.tower.move(:ujang, :clinging(19))
  expect higher.grip(:ujang) == 92
  expect stacked_team([:ujang], 2 * full_coat).grip(:ujang) == 18
}

test "the top of a pole that nobody has wiped is too slick to hang from" {
  // Ujang's shoulders are in the last band from the first of these, and the second is his highest.
  var team = Team(Pole.lane.grease())
  team.tower.move(:ujang, :clinging(each(460, 465)))
  expect team.grip(:ujang) == 18 and team.slip(:ujang) == :grip
}

test "resting in the stack loosens a grip enough to lose it" {
  var team = stacked_team([:bambang, :agus, :ujang], full_coat)
  team.grease = Grease(List.filled(40, 38_000))
  expect (team.grip_needed(:agus), team.grip(:agus)) == (16, 20) and team.slip(:agus) is none
  team.climber(:agus).begin(:rest)
  expect team.grip(:agus) == 14 and team.slip(:agus) == :grip
}

test "balance takes a sixth of one's weight and load, except with one's feet on the ground" {
  var team = stacked_team([:bambang, :agus, :dewi], full_coat)
  team.tower.move(:butet, :clinging(0))
  team.tower.move(:wayan, :descending(200))
  team.tower.move(:ujang, :falling(200))
  expect Friend.all.map(friend => team.grip_needed(friend)) == [0, 0, (68 + 43) / 6, 0, 52 / 6, 0]
}

test "someone on the tower's back needs grip too, and slips without it" {
  var team = stacked_team([:bambang, :agus], full_coat)
  team.tower.move(:butet, :clinging(each(1, 288)))
  team.climber(:butet).begin(:climb)
  expect team.footing(:butet) == :back and team.grip_needed(:butet) == 76 / 6
  team.climber(:butet).arms = 55_000
  expect team.grip(:butet) == 12 and team.slip(:butet) is none
  team.climber(:butet).arms = 50_000
  expect team.grip(:butet) == 11 and team.slip(:butet) == :grip
}

test "strain is the greater of the shares of strength and of grip that are in use" {
  team = stacked_team([:bambang, :agus, :dewi], full_coat)
  expect team.strain(:bambang) == 100 * 103 / 260 and team.strain(:dewi) == 100 * 8 / 18
  expect team.strain(:ujang) == 0
}
