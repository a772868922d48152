// How each friend stands, and the face that they make, for whatever the rules have them doing.
import /site/src/rules/friends { Friend }
import /site/src/rules/round { Round }
import /site/src/rules/team { Team }
import ./face { Mood }
import ./figure { Pose, hip_height }
import ./loot
import ./pen { Point, at }

// How far from the pole the tower stands, and those who are climbing its back. Anyone who's coming
// down takes the other side.
pub const tower_x = -33.0
const back_x = -70.0
const slide_x = 32.0

// How far from the base an anchor stands.
const anchor_gap = 84.0

// Where each friend waits.
const homes = [-298.0, -226.0, -154.0, 172.0, 236.0, 298.0]

pub fn mood_of(team: Team, friend: Friend) -> Mood {
  climber = team.climber(friend)
  match team.tower.place(friend) {
    :falling(_) => :scared
    :sprawled => :dazed
    :descending(_) => :happy
    _ if team.strain(friend) >= 75 => :strained
    :ground if climber.order is :rest and min(climber.legs, climber.arms) > 80_000 => :happy
    _ if climber.order is :rest => :resting
    _ if climber.order is :grab => :thrilled
    else => :focused
  }
}

pub fn pose_of(round: Round, friend: Friend, time: F64) -> Pose {
  team = round.team
  feet = F64(team.tower.feet(friend))
  beat = time + F64(Int(friend)) * 1.7
  match team.tower.place(friend) {
    :ground if team.footing(friend) is :anchor => anchoring(team, friend, beat)
    :ground => on_the_ground(team, friend, beat)
    :sprawled => sitting(friend, 50.0 + F64(Int(friend)) * 36.0, beat)
    :descending(_) => hugging(friend, at(slide_x, feet), 0.0)
    :falling(_) => flailing(friend, feet, beat)
    :stacked(_) | :clinging(_) => at_work(round, friend, holding_on(team, friend, beat), beat)
  }
}

pub fn standing(friend: Friend, feet: Point) -> Pose {
  (hip, neck) = (feet + at(0.0, hip_height(friend)), feet + at(0.0, F64(friend.shoulders) - 5.0))
  Pose {
    hip,
    neck,
    left_hand: neck + at(-29.0, -55.0),
    right_hand: neck + at(29.0, -55.0),
    left_foot: feet - at(17.0, 0.0),
    right_foot: feet + at(17.0, 0.0),
  }
}

fn on_the_ground(team: Team, friend: Friend, beat: F64) -> Pose {
  home = homes[Int(friend)]
  climber = team.climber(friend)
  if climber.order is :climb | :swap(_) | :anchor {
    goal = if climber.order is :anchor {
      tower_x + anchor_side(team, friend) * anchor_gap
    } else {
      back_x
    }

    return running(friend, home + (goal - home) * min(F64(climber.ticks) / 12.0, 1.0), beat)
  }

  var pose = standing(friend, at(home, -6.0))
  pose.gaze = -home.sign() * 0.7
  pose.neck.y += (beat * 2.2).sin() * 1.2
  if climber.order is :wipe {
    rub = (beat * 13.0).sin() * 11.0
    pose.hip.y -= 42.0
    pose.neck.y -= 62.0
    pose.left_hand = at(home - 10.0 + rub, 8.0)
    pose.right_hand = at(home + 10.0 + rub, 8.0)
  } else if mood_of(team, friend) is :resting {
    pose.hip.y -= 9.0
    pose.neck.y -= 26.0 + (beat * 7.0).sin() * 2.5
    pose.left_hand = at(home - 22.0, 36.0)
    pose.right_hand = at(home + 22.0, 36.0)
  } else if team.tower.stack.size >= 3 {
    pose.left_hand = pose.neck + at(-36.0, 38.0 + (beat * 7.0).sin() * 10.0)
    pose.right_hand = pose.neck + at(36.0, 38.0 + (beat * 7.0).cos() * 10.0)
  }

  pose
}

// It's -1 for the base's left, and 1 for the right. Whoever set off first has the side that they
// came from, and the other goes round.
pub fn anchor_side(team: Team, friend: Friend) -> F64 {
  anchors = Friend.all.filter(other => team.is_told_to_anchor(other))
  first = anchors.max_by(other => team.climber(other).ticks) else friend
  side = homes[Int(first)].sign()
  if friend == first { side } else { -side }
}

// They lean in from a back foot, and prop up the base with both hands.
fn anchoring(team: Team, friend: Friend, beat: F64) -> Pose {
  side = anchor_side(team, friend)
  x = tower_x + side * anchor_gap
  (near_foot, far_foot) = (at(x - side * 26.0, -6.0), at(x + side * 38.0, -6.0))
  (near_hand, far_hand) = (at(tower_x + side * 20.0, 112.0), at(tower_x + side * 20.0, 84.0))
  Pose {
    hip: at(x + shake(team, friend, beat), hip_height(friend) - 16.0),
    neck: at(x - side * 24.0, F64(friend.shoulders) - 26.0),
    left_hand: if side > 0.0 { near_hand } else { far_hand },
    right_hand: if side > 0.0 { far_hand } else { near_hand },
    left_foot: if side > 0.0 { near_foot } else { far_foot },
    right_foot: if side > 0.0 { far_foot } else { near_foot },
    gaze: -side,
  }
}

// The nearer they are to giving way, the more they shake.
fn shake(team: Team, friend: Friend, beat: F64) -> F64 {
  (beat * 31.0).sin() * max(F64(team.strain(friend)) - 55.0, 0.0) * 0.16
}

fn running(friend: Friend, x: F64, beat: F64) -> Pose {
  stride = (beat * 18.0).sin() * 24.0
  var pose = standing(friend, at(x, 0.0))
  pose.left_foot.y += max(stride, 0.0)
  pose.right_foot.y += max(-stride, 0.0)
  pose.left_hand.y += 20.0 - stride
  pose.right_hand.y += 20.0 + stride
  pose
}

fn sitting(friend: Friend, x: F64, beat: F64) -> Pose {
  Pose {
    hip: at(x, 0.0),
    neck: at(x + (beat * 5.0).sin() * 7.0, F64(friend.shoulders) * 0.44),
    left_hand: at(x - 42.0, 2.0),
    right_hand: at(x + 42.0, 2.0),
    left_foot: at(x - 48.0, -28.0),
    right_foot: at(x + 48.0, -28.0),
  }
}

// Arms and legs are all round the pole. `stroke` goes from -1 to 1 as they shin up it.
fn hugging(friend: Friend, feet: Point, stroke: F64) -> Pose {
  var pose = standing(friend, feet)
  side = feet.x.sign()
  pose.gaze = -side
  pose.hip.x += side * 3.0
  pose.left_hand = at(-side * 5.0, pose.neck.y + side * (18.0 + stroke * 9.0))
  pose.right_hand = at(-side * 5.0, pose.neck.y - side * (18.0 + stroke * 9.0))
  pose.left_foot = at(-7.0, feet.y + 20.0 + stroke * 10.0)
  pose.right_foot = at(5.0, feet.y + 28.0 - stroke * 10.0)
  pose
}

fn flailing(friend: Friend, feet: F64, beat: F64) -> Pose {
  var pose = hugging(friend, at(slide_x, feet), 0.0)
  pose.neck.x += 16.0
  pose.right_hand = pose.neck + at(48.0 + (beat * 22.0).sin() * 14.0, 46.0)
  pose
}

fn holding_on(team: Team, friend: Friend, beat: F64) -> Pose {
  feet = F64(team.tower.feet(friend))
  is_moving = team.climber(friend).order is :climb | :swap(_)
  stroke = if is_moving { (beat * 9.0).sin() } else { 0.0 }
  if team.footing(friend) is :hanging { return hugging(friend, at(tower_x, feet), stroke) }

  if team.footing(friend) is :back {
    var pose = standing(friend, at(back_x, feet))
    pose.gaze = 1.0
    pose.hip.x -= 12.0
    pose.left_hand = pose.neck + at(24.0, -16.0 + stroke * 20.0)
    pose.right_hand = pose.neck + at(44.0, 26.0 - stroke * 20.0)
    pose.left_foot = at(back_x + 4.0, feet + 14.0 - stroke * 14.0)
    pose.right_foot = at(back_x + 24.0, feet + 20.0 + stroke * 16.0)
    return pose
  }

  sway = shake(team, friend, beat)
  var pose = standing(friend, at(tower_x, feet))
  pose.gaze = 0.5
  pose.hip += at(sway - 3.0, -min(F64(team.load(friend)) / 25.0, 7.0))
  pose.neck.x += sway * 0.4
  pose.left_hand = at(3.0, pose.neck.y - 14.0)
  pose.right_hand = at(5.0, pose.neck.y + 20.0)
  pose
}

// One hand keeps hold of the pole, and the other does the job.
fn at_work(round: Round, friend: Friend, holding: Pose, beat: F64) -> Pose {
  var pose = holding
  match round.team.climber(friend).order {
    :wipe => {
      pose.neck.x = tower_x + 4.0
      pose.right_hand = at(1.0, pose.neck.y + 30.0 + (beat * 9.0).sin() * 32.0)
    }
    :rest if round.team.footing(friend) is :stack => {
      pose.gaze = 0.0
      pose.left_hand = pose.neck + at(-30.0 + (beat * 12.0).sin() * 3.0, -55.0)
      pose.right_hand.y -= 36.0
    }
    :grab if round.prize_for(friend) is some(index) => {
      hung = round.prizes.all[index]
      prize = loot.on_its_string(hung)
      pose.gaze = if prize.x < 0.0 { -1.0 } else { 1.0 }
      pose.neck.x = if prize.x < 0.0 { tower_x } else { -8.0 }
      inset = F64(hung.prize.radius) * 0.6 / max((pose.neck - prize).length(), 1.0)
      touch = prize.toward(pose.neck, inset) + at(0.0, (beat * 16.0).sin() * 3.0)
      if prize.x < 0.0 { pose.left_hand = touch } else { pose.right_hand = touch }
    }
    else => {}
  }

  pose
}
