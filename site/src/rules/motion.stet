// How each friend moves in one tick. Speeds are in centimeters a tick.
import ./climber { Climber }
import ./friends { Friend }
import ./headroom { fits, leaves_room_for_swaps }
import ./team { Team }

const scramble_speed = 4
const shin_speed = 1
const lowering_speed = 4
const descent_speed = 9
const fall_speed = 15

const run_up_ticks = 14
const sprawl_ticks = 50

// The highest that someone's feet can be, with the top of the pole still in their arms.
pub fn ceiling(friend: Friend, pole_height: Int) -> Int {
  pole_height - headroom.margin - friend.shoulders
}

// Whoever is falling gets lower, until they land with a bruise. Nobody is caught on the way.
pub spec fn keeps_falling(before: Team, after: Team, friend: Friend) -> Bool {
  :falling(feet) = before.tower.place(friend) else return true
  if feet > 0 {
    return after.tower.place(friend) is :falling(lower) and lower < feet
  }

  (was, now) = (before.climber(friend), after.climber(friend))
  after.tower.place(friend) is :sprawled
    and now.legs <= max(was.legs - 1, 0)
    and now.arms <= max(was.arms - 1, 0)
}

pub spec fn is_nobody_swapping(team: Team) -> Bool {
  every friend: Friend { team.climber(friend).order is not :swap(_) }
}

// They've gone up by no more than 4 cm, or down by no more than 15.
pub spec fn is_no_leap(before: Team, after: Team, friend: Friend) -> Bool {
  -15 <= after.tower.feet(friend) - before.tower.feet(friend) <= 4
}

// Moving never gives any stamina back.
spec fn restores_nobody(before: Team, after: Team) -> Bool {
  every friend: Friend {
    after.climber(friend).legs <= before.climber(friend).legs
      and after.climber(friend).arms <= before.climber(friend).arms
  }
}

// Moving makes nobody an anchor who hadn't been told to be one.
spec fn recruits_nobody(before: Team, after: Team) -> Bool {
  every friend: Friend {
    before.is_told_to_anchor(friend) or not after.is_told_to_anchor(friend)
  }
}

// Another's move can only change someone's place in the stack.
spec fn is_left_alone(before: Team, after: Team, friend: Friend) -> Bool {
  after.climber(friend) == before.climber(friend)
    and (before.tower.place(friend) is :stacked(_)
      or after.tower.place(friend) == before.tower.place(friend))
}

// Those who are slipping start to fall, and everyone else gets on with their orders.
pub fn move_team(edit team: Team, slipping: [Friend], pole_height: Int) {
  proved require leaves_room_for_swaps(pole_height), fits(team.tower, pole_height)
  claim fits(team.tower, pole_height)
  claim every friend in slipping { team.is_falling(friend) }
  claim every friend: Friend {
    if team.is_falling(friend) { slipping.has(friend) or old team.is_falling(friend) }
  }

  claim team.grease == old team.grease and team.has_worked_no_longer_than(old team)
  claim restores_nobody(old team, team) and recruits_nobody(old team, team)
  claim every friend: Friend {
    team.tower.base() is not none or not team.is_told_to_anchor(friend)
  }

  claim every friend: Friend {
    slipping.has(friend) or keeps_falling(old team, team, friend)
  }

  claim every friend: Friend {
    if old team.footing(friend) is :anchor and not slipping.has(friend) {
      if team.tower.stack.is_empty() {
        team.footing(friend) is :ground and team.climber(friend).order is :rest
      } else {
        team.footing(friend) is :anchor
      }
    }
  }

  claim if old is_nobody_swapping(team) {
    every friend: Friend { is_no_leap(old team, team, friend) }
  }

  spec before = team
  for turn, friend in Friend.all {
    invariant every other: Friend {
      if Int(other) < turn {
        slipping.has(other) or keeps_falling(before, team, other)
      } else {
        is_left_alone(before, team, other)
      }
    }

    invariant every other: Friend {
      before.footing(other) is not :anchor or team.footing(other) is :anchor
    }

    invariant if is_nobody_swapping(before) {
      every other: Friend {
        if Int(other) < turn {
          is_no_leap(before, team, other)
        } else {
          team.tower.feet(other) == before.tower.feet(other)
        }
      }
    }

    if not slipping.has(friend) { advance(edit team, friend, pole_height) }
  }

  for friend in slipping { team.tower.move(friend, :falling(team.tower.feet(friend))) }
  if team.tower.base() is none { dismiss_anchors(edit team) }
}

fn dismiss_anchors(edit team: Team) {
  claim team.tower == old team.tower and team.grease == old team.grease
  claim every friend: Friend {
    was = old team.climber(friend)
    resting = Climber { ..was, order: :rest, ticks: 0, has_arrived: false }
    team.climber(friend) == if old team.is_told_to_anchor(friend) { resting } else { was }
  }

  for friend in Friend.all {
    if team.is_told_to_anchor(friend) { team.climber(friend).begin(:rest) }
  }
}

fn advance(edit team: Team, friend: Friend, pole_height: Int) {
  proved require leaves_room_for_swaps(pole_height), fits(team.tower, pole_height)
  claim fits(team.tower, pole_height)

  // Moving never makes anyone fall.
  claim every other: Friend {
    if team.is_falling(other) { old team.is_falling(other) }
  }

  claim team.grease == old team.grease and team.has_worked_no_longer_than(old team)
  claim restores_nobody(old team, team) and recruits_nobody(old team, team)
  claim keeps_falling(old team, team, friend)
  claim if old team.footing(friend) is :anchor { team.footing(friend) is :anchor }
  claim every other: Friend { other == friend or is_left_alone(old team, team, other) }
  claim if old team.climber(friend).order is not :swap(_) {
    is_no_leap(old team, team, friend) and every other: Friend {
      other == friend or team.tower.feet(other) == old team.tower.feet(other)
    }
  }

  proof headroom.any_level_fits(team.tower, pole_height)
  proof headroom.one_more_fits(team.tower, friend, pole_height)
  order = team.climber(friend).order
  ticks = team.climber(friend).ticks
  feet = team.tower.feet(friend)
  highest = ceiling(friend, pole_height)
  match team.tower.place(friend) {
    :ground if order is :anchor => if ticks >= run_up_ticks {
      team.climber(friend).has_arrived = true
    }
    :ground => if order is :climb | :swap(_) and ticks >= run_up_ticks {
      team.tower.move(friend, :clinging(0))
    }
    :stacked(_) | :clinging(_) if order is :down => team.tower.move(friend, :descending(feet))
    :stacked(_) => if order is :climb { leave_shoulders(edit team, friend, highest) }
    :clinging(_) => cling(edit team, friend, highest)
    :descending(_) if feet > 0 => team.tower.move(friend, :descending(max(feet - descent_speed, 0)))
    :falling(_) if feet > 0 => team.tower.move(friend, :falling(max(feet - fall_speed, 0)))
    :descending(_) => stand_down(edit team, friend)
    :falling(_) => land(edit team, friend)
    :sprawled => if ticks >= sprawl_ticks { stand_down(edit team, friend) }
  }
}

// Only whoever is on top can go on up the pole, and someone may have got above them since they were
// told to.
fn leave_shoulders(edit team: Team, friend: Friend, highest: Int) {
  feet = team.tower.feet(friend)
  if team.tower.stack.last() == friend and feet < highest {
    team.tower.move(friend, :clinging(feet + shin_speed))
  } else {
    team.climber(friend).begin(:brace)
  }
}

fn cling(edit team: Team, friend: Friend, highest: Int) {
  require team.tower.place(friend) is :clinging(_)

  order = team.climber(friend).order
  feet = team.tower.feet(friend)
  top = team.tower.top()
  match order {
    :swap(tired) => relieve(edit team, friend, tired)
    _ if feet == top => {
      team.tower.join(friend)
      if order is :climb { team.climber(friend).begin(:brace) }
    }
    :climb if feet >= highest => team.climber(friend).begin(:brace)
    :climb => {
      next = if feet < top { min(feet + scramble_speed, top) } else { feet + shin_speed }
      team.tower.move(friend, :clinging(min(next, highest)))
    }
    :rest if feet > top => team.tower.move(friend, :clinging(max(feet - lowering_speed, top)))
    else => {}
  }
}

// Climbs to a tired friend and takes their place, or turns back if they've left the stack.
fn relieve(edit team: Team, friend: Friend, tired: Friend) {
  require team.tower.place(friend) is :clinging(_)

  feet = team.tower.feet(friend)
  goal = team.tower.feet(tired)
  if team.tower.place(tired) is not :stacked(_) {
    team.tower.move(friend, :descending(feet))
  } else if feet < goal {
    team.tower.move(friend, :clinging(min(feet + scramble_speed, goal)))
  } else {
    team.tower.swap(friend, tired)
    team.climber(friend).begin(:brace)
  }
}

fn land(edit team: Team, friend: Friend) {
  team.tower.move(friend, :sprawled)
  team.climber(friend).begin(:rest)
  team.climber(friend).bruise()
}

fn stand_down(edit team: Team, friend: Friend) {
  team.tower.move(friend, :ground)
  team.climber(friend).begin(:rest)
}
