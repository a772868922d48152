import ./helpers { stacked_team }
import ./grease { full_coat }

// Who a friend is too heavy for, in plain sums. The friend weighs on nobody yet, and would climb
// over `bearers`.
pub fn overloaded(team: Team, friend: Friend, bearers: [Friend]) -> List<Friend> {
  base = bearers.first() else return []
  anchors = Friend.all.filter(other => other != friend and team.footing(other) is :anchor)
  shared = team.load_alone(base) + friend.weight
  legs = base.legs + anchors.sum(anchor => anchor.legs)
  var loads = anchors.map(anchor => (anchor, shared * anchor.legs / legs))
  loads.push((base, shared - loads.sum(((_, share)) => share)))
  var found = List<Friend>()
  for upper in bearers[1..] {
    load = team.load(upper) + friend.weight
    if (upper.weight + load) / 6 > team.grip(upper) { found.push(upper) }
    loads.push((upper, load))
  }

  for (bearer, load) in loads {
    if load * 20 > team.strength(bearer) * 19 { found.push(bearer) }
  }

  found
}

pub fn would_overload(team: Team, friend: Friend, bearers: [Friend]) -> Bool {
  not overloaded(team, friend, bearers).is_empty()
}

pub fn below(team: Team, friend: Friend) -> List<Friend> {
  team.tower.stack.filter(other => team.tower.feet(other) < team.tower.feet(friend))
}

test "a friend is too heavy if they'd put someone over 95% of their strength, and not at it" {
  // Butet's 76 kg is 95% of 80.
  var team = stacked_team([:dewi], full_coat)
  (legs, strength, is_too_heavy) = each((59_000, 80, false), (57_000, 79, true))
  team.climber(:dewi).legs = legs
  expect team.strength(:dewi) == strength and is_too_heavy_to_stack(team, :butet) == is_too_heavy
}

test "a friend is too heavy if they'd put someone past their grip, unless they stop short of them" {
  // Under Ujang, Dewi would need all 16 kg of her grip.
  var team = stacked_team([:bambang, :dewi], full_coat)
  team.climber(:dewi).arms = 80_000
  expect team.grip(:dewi) == 16 and not is_too_heavy_to_stack(team, :ujang)
  expect overloaded_by(team, :wayan, team.tower.top()) == :dewi
  expect not is_too_heavy_to_relieve(team, :wayan, :dewi)
}

test "nobody is too heavy for the ground, so anyone can start a tower or relieve its base" {
  expect not is_too_heavy_to_stack(stacked_team([], full_coat), :bambang)
  expect not is_too_heavy_to_relieve(stacked_team([:ujang, :butet], full_coat), :bambang, :ujang)
}
