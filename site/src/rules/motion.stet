// How each friend moves in one tick. Speeds are in centimeters a tick.
import ./friends { Friend }
import ./headroom { fits, leaves_room_for_swaps }
import ./team { Team }

const scramble_speed = 4
const shin_speed = 1
const lowering_speed = 4
const descent_speed = 9
const fall_speed = 15

const run_up_ticks = 14
const sprawl_ticks = 50

// The highest that someone's feet can be, with the top of the pole still in their arms.
pub fn ceiling(friend: Friend, pole_height: Int) -> Int {
  pole_height - headroom.margin - friend.shoulders
}

// Those who are slipping start to fall, and everyone else gets on with their orders.
pub fn move_team(edit team: Team, slipping: [Friend], pole_height: Int) {
  proved require leaves_room_for_swaps(pole_height), fits(team.tower, pole_height)
  claim fits(team.tower, pole_height)
  claim every friend in slipping { team.is_falling(friend) }
  claim every friend: Friend {
    if team.is_falling(friend) { slipping.has(friend) or old team.is_falling(friend) }
  }

  claim team.grease == old team.grease

  for friend in Friend.all {
    if not slipping.has(friend) { advance(edit team, friend, pole_height) }
  }

  for friend in slipping {
    invariant fits(team.tower, pole_height)

    proof headroom.any_level_fits(team.tower, pole_height)
    team.tower.move(friend, :falling(team.tower.feet(friend)))
  }
}

fn advance(edit team: Team, friend: Friend, pole_height: Int) {
  proved require leaves_room_for_swaps(pole_height), fits(team.tower, pole_height)
  claim fits(team.tower, pole_height)

  // Moving never makes anyone fall.
  claim every other: Friend {
    if team.is_falling(other) { old team.is_falling(other) }
  }

  claim team.grease == old team.grease

  proof headroom.any_level_fits(team.tower, pole_height)
  proof headroom.one_more_fits(team.tower, friend, pole_height)
  order = team.climber(friend).order
  ticks = team.climber(friend).ticks
  feet = team.tower.feet(friend)
  highest = ceiling(friend, pole_height)
  match team.tower.place(friend) {
    :ground => if order is :climb | :swap(_) and ticks >= run_up_ticks {
      team.tower.move(friend, :clinging(0))
    }
    :stacked(_) | :clinging(_) if order is :down => team.tower.move(friend, :descending(feet))
    :stacked(_) => if order is :climb { leave_shoulders(edit team, friend, highest) }
    :clinging(_) => cling(edit team, friend, highest)
    :descending(_) if feet > 0 => team.tower.move(friend, :descending(max(feet - descent_speed, 0)))
    :falling(_) if feet > 0 => team.tower.move(friend, :falling(max(feet - fall_speed, 0)))
    :descending(_) => stand_down(edit team, friend)
    :falling(_) => land(edit team, friend)
    :sprawled => if ticks >= sprawl_ticks { stand_down(edit team, friend) }
  }
}

// Only whoever is on top can go on up the pole, and someone may have got above them since they were
// told to.
fn leave_shoulders(edit team: Team, friend: Friend, highest: Int) {
  feet = team.tower.feet(friend)
  if team.tower.stack.last() == friend and feet < highest {
    team.tower.move(friend, :clinging(feet + shin_speed))
  } else {
    team.climber(friend).begin(:brace)
  }
}

fn cling(edit team: Team, friend: Friend, highest: Int) {
  require team.tower.place(friend) is :clinging(_)

  order = team.climber(friend).order
  feet = team.tower.feet(friend)
  top = team.tower.top()
  match order {
    :swap(tired) => relieve(edit team, friend, tired)
    _ if feet == top => {
      team.tower.join(friend)
      if order is :climb { team.climber(friend).begin(:brace) }
    }
    :climb if feet >= highest => team.climber(friend).begin(:brace)
    :climb => {
      next = if feet < top { min(feet + scramble_speed, top) } else { feet + shin_speed }
      team.tower.move(friend, :clinging(min(next, highest)))
    }
    :rest if feet > top => team.tower.move(friend, :clinging(max(feet - lowering_speed, top)))
    else => {}
  }
}

// Climbs to a tired friend and takes their place, or turns back if they've left the stack.
fn relieve(edit team: Team, friend: Friend, tired: Friend) {
  require team.tower.place(friend) is :clinging(_)

  feet = team.tower.feet(friend)
  goal = team.tower.feet(tired)
  if team.tower.place(tired) is not :stacked(_) {
    team.tower.move(friend, :descending(feet))
  } else if feet < goal {
    team.tower.move(friend, :clinging(min(feet + scramble_speed, goal)))
  } else {
    team.tower.swap(friend, tired)
    team.climber(friend).begin(:brace)
  }
}

fn land(edit team: Team, friend: Friend) {
  team.tower.move(friend, :sprawled)
  team.climber(friend).begin(:rest)
  team.climber(friend).bruise()
}

fn stand_down(edit team: Team, friend: Friend) {
  team.tower.move(friend, :ground)
  team.climber(friend).begin(:rest)
}
