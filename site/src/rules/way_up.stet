// Whether the tower could bear a friend on their way up it. One whom it couldn't is *too heavy*.
// How it would stand once a helper was in is another question, which after_swap.stet answers.
import ./friends { Friend }
import ./team { Team, pressure, same_weight_is_same_load }
import ./tower { Height }

// The most of anyone's strength that a climber may take up. What's left over is for tiring during
// the climb.
const most_load_percent = 95

pub fn is_too_heavy_to_stack(team: Team, friend: Friend) -> Bool {
  overloaded_by(team, friend, team.tower.top()) is not none
}

// A helper climbs over only those below the tired friend.
pub fn is_too_heavy_to_relieve(team: Team, helper: Friend, tired: Friend) -> Bool {
  overloaded_by(team, helper, team.tower.feet(tired)) is not none
}

// Someone who'd be too near the end of their strength, or past their grip, under a friend who had
// climbed that high.
pub fn overloaded_by(team: Team, friend: Friend, feet: Height) -> Friend? {
  after = with_climber_at(team, friend, feet)
  Friend.all.first_where(
    other => bears(after, other, friend)
      and (after.load(other) * 100 > after.strength(other) * most_load_percent
        or after.grip_needed(other) > after.grip(other))
  )
}

// How things would stand with a friend's whole weight on the tower's back, at that height.
fn with_climber_at(team: Team, friend: Friend, feet: Height) -> Team {
  claim never panics
  claim terminates

  var after = copy team
  after.tower.move(friend, :clinging(feet))
  after.climber(friend).begin(:climb)
  after
}

// An anchor bears whatever weighs on the base.
fn bears(team: Team, lower: Friend, upper: Friend) -> Bool {
  if team.footing(lower) is not :anchor { return team.weighs_on(upper, lower) }
  team.tower.base() is some(base) and team.weighs_on(upper, base)
}

// As things stand, a friend who overloads nobody makes nobody slip, at any height on the way there.
pub proof fn a_light_friend_fells_nobody(
  team: Team,
  friend: Friend,
  goal: Height,
  feet: Height,
  other: Friend,
) {
  require team.footing(friend) is :ground, feet <= goal <= team.tower.top()
  require overloaded_by(team, friend, goal) is none
  require other != friend, team.slip(other) is none

  claim with_climber_at(team, friend, feet).slip(other) is none

  spec on_the_way = with_climber_at(team, friend, feet)
  spec there = with_climber_at(team, friend, goal)
  a_climber_only_adds_weight(team, friend, feet, other)
  a_climber_only_adds_weight(team, friend, goal, other)
  if team.tower.base() is some(base) {
    a_climber_only_adds_weight(team, friend, feet, base)
    a_climber_only_adds_weight(team, friend, goal, base)
    if bears(on_the_way, other, friend) {
      prove bears(there, other, friend)
      same_weight_is_same_load(on_the_way, there, other)
      prove there.load(other) <= there.strength(other)
      prove there.grip_needed(other) <= there.grip(other)
      prove on_the_way.grip_needed(other) == there.grip_needed(other)
    } else {
      same_weight_is_same_load(on_the_way, team, other)
      prove on_the_way.grip_needed(other) == team.grip_needed(other)
    }
  }
}

proof fn a_climber_only_adds_weight(team: Team, friend: Friend, feet: Height, other: Friend) {
  require team.footing(friend) is :ground, other != friend, feet <= team.tower.top()

  spec after = with_climber_at(team, friend, feet)
  claim after.tower.stack == team.tower.stack and after.footing(friend) is :back
  claim after.tower.feet(friend) == feet and after.tower.feet(other) == team.tower.feet(other)
  claim every anyone: Friend {
    anyone == friend or after.footing(anyone) == team.footing(anyone)
  }

  claim after.grip(other) == team.grip(other) and after.strength(other) == team.strength(other)
  claim after.load_alone(other)
    == team.load_alone(other) + if after.weighs_on(friend, other) { friend.weight } else { 0 }

  prove every anyone: Friend { anyone == friend or after.grip(anyone) == team.grip(anyone) }
  prove every anyone: Friend {
    anyone == friend or pressure(after, anyone, other) == pressure(team, anyone, other)
  }

  prove pressure(after, friend, other)
    == if after.weighs_on(friend, other) { friend.weight } else { 0 }
}
