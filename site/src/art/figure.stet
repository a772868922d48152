// Draws one friend in a pose, with the grease that's on their shirt and hands.
import /site/src/rules/friends { Friend }
import /site/src/rules/grease { Grease, hands_capacity, shirt_capacity }
import ./face { Mood, look_of }
import ./pen { Pen, Point, at, ink, scatter, white }

// Left and right are the viewer's. The elbows and knees follow from the rest.
pub data Pose {
  hip: Point,
  neck: Point,
  left_hand: Point,
  right_hand: Point,
  left_foot: Point,
  right_foot: Point,
  gaze: F64 = 0.0,
}

pub Pose is vector

pub fn Pose.head(self) -> Point { @neck + at(@gaze * 2.0, 22.0) }

pub fn hip_height(friend: Friend) -> F64 { F64(friend.shoulders) * 0.52 }

// Half the width of the shoulders.
fn breadth(friend: Friend) -> F64 { 8.0 + F64(friend.weight) * 0.17 }

pub fn draw(pen: Pen, friend: Friend, pose: Pose, mood: Mood, grease: Grease) {
  leg(pen, friend, pose.hip, pose.left_foot, -1.0)
  leg(pen, friend, pose.hip, pose.right_foot, 1.0)
  torso(pen, friend, pose, F64(grease.on_shirt(friend)) / F64(shirt_capacity))

  // Greasy hands never stay away from a face for long.
  slime = F64(grease.on_hands(friend)) / F64(hands_capacity)
  pen.placed(pose.head(), () => {
    face.draw(pen, friend, mood, pose.gaze)
    pen.faded(slime * 1.2, () => pen.oval(at(-10.5, -7.0), 5.0, 2.4, "#261c16aa", tilt: -0.6))
  })

  arm(pen, friend, pose.neck, pose.left_hand, -1.0, slime)
  arm(pen, friend, pose.neck, pose.right_hand, 1.0, slime)
}

// Where a limb of two equal bones bends, as nearly as it can toward `outward`.
fn joint(root: Point, tip: Point, length: F64, outward: Point) -> Point {
  span = tip - root
  distance = max(span.length(), 1.0)
  across = at(-span.y, span.x) / distance
  bend = max(length * length - distance * distance, 0.0).sqrt() / 2.0
  side = ((across.x * outward.x + across.y * outward.y) * 3.0).clamp(-1.0, 1.0)
  root.toward(tip, 0.5) + across * bend * side
}

fn leg(pen: Pen, friend: Friend, hip: Point, foot: Point, side: F64) {
  look = look_of(friend)
  thickness = breadth(friend) * 0.42 + 4.0
  (root, ankle) = (hip + at(side * breadth(friend) * 0.45, 0.0), foot + at(0.0, 5.0))
  knee = joint(root, ankle, hip_height(friend) - 4.2, at(side, 0.4))
  is_covered = friend is :dewi | :butet
  pen.line([knee, ankle], thickness - 2.0, if is_covered { look.trousers } else { look.skin })
  pen.line([root, knee], thickness + 3.0, look.trousers)
  pen.oval(foot + at(side * 3.0, 3.5), 9.5, 4.6, look.skin)
}

fn torso(pen: Pen, friend: Friend, pose: Pose, soaked: F64) {
  spine = pose.neck - pose.hip
  (wide, tall) = (breadth(friend), spine.length())
  pen.placed(pose.hip, tilt: (-spine.x).atan2(spine.y), () => {
    pen.box(at(1.0 - wide, -9.0), wide * 2.0 - 2.0, 20.0, look_of(friend).trousers, rounding: 8.0)
    pen.box(at(-wide, 2.0), wide * 2.0, tall + 3.0, look_of(friend).shirt, rounding: 11.0)
    stains(pen, Int(friend), wide, tall, soaked)
    pen.disc(at(0.0, tall * 0.42), 9.5, white)
    pen.write("{Int(friend) + 1}", at(0.0, tall * 0.42 - 0.8), 15.0, ink)
  })
}

// Each stain starts to show once the shirt is greasy enough, and then spreads.
fn stains(pen: Pen, seed: Int, wide: F64, tall: F64, soaked: F64) {
  for i in 0..12 {
    size = ((soaked - F64(i) / 14.0) * 6.0).clamp(0.0, 1.0).sqrt() * 8.0
    x = (scatter(seed * 31 + i) * 2.0 - 1.0) * (wide - 8.0)
    y = 12.0 + scatter(seed * 17 + i + 100) * (tall - 20.0)
    if size > 0.0 { pen.oval(at(x, y), size, size * 1.25, "#261c16b0") }
  }
}

fn arm(pen: Pen, friend: Friend, neck: Point, hand: Point, side: F64, slime: F64) {
  look = look_of(friend)
  thickness = breadth(friend) * 0.28 + 4.0
  root = neck + at(side * (breadth(friend) - 3.0), -3.0)
  elbow = joint(root, hand, F64(friend.arm) * 0.78, at(side * 0.6, -0.8))
  pen.line([root, elbow, hand], thickness + 1.6, "#2b1a1430")
  pen.line([root, elbow, hand], thickness, if friend is :dewi { "#8f5bc7" } else { look.skin })
  pen.line([root, root.toward(elbow, 0.4)], thickness + 4.0, look.shirt)
  pen.disc(hand, 6.4, look.skin)
  pen.faded(slime * 0.9, () => pen.disc(hand, 6.6, "#261c16"))
}
