// The bars beside each climber. They're measured in pixels, so that they can be read at any zoom.
import /site/src/rules/friends { Friend }
import /site/src/rules/round { Round }
import /site/src/wording { Worry, worry }
import ./camera { Camera }
import ./figure { Pose }
import ./pen { Pen, Point, at, gold, ink, red, white }
import ./poses { anchor_side, tower_x }

data Bar { label: Str, demand: Int, limit: Int }

table color_of(level: Worry) -> Str {
  :safe     => "#8fd482"
  :tight    => gold
  :critical => "#ff6a5c"
}

fn bars_of(round: Round, friend: Friend) -> List<Bar> {
  team = round.team
  load = Bar { label: "Load", demand: team.load(friend), limit: team.strength(friend) }
  if team.footing(friend) is :anchor { return [load] }
  grip = Bar { label: "Grip", demand: team.grip_needed(friend), limit: team.grip(friend) }
  [load, grip].filter(bar => bar.demand > 0)
}

pub fn draw(pen: Pen, camera: Camera, round: Round, friend: Friend, pose: Pose, is_paused: Bool) {
  bars = bars_of(round, friend)
  if bars.is_empty() { return }

  // A small picture only has room for the bars, and the cards have the numbers.
  has_words = camera.width >= 560.0
  (width, row) = if has_words { (92.0, 17.0) } else { (34.0, 9.0) }
  pen.placed(
    place_for(camera, round, friend, pose, width, is_paused),
    scale: 1.0 / camera.scale,
    () => {
      height = F64(bars.size) * row + 2.0
      pen.box(at(-2.0, -height / 2.0), width + 4.0, height, "#2b1a14cc", rounding: 6.0)
      for i, bar in bars {
        corner = at(0.0, height / 2.0 - F64(i + 1) * row)
        draw_bar(pen, bar, corner, width, row - 2.0)
        if has_words {
          label_bar(pen, bar, corner + at(0.0, row / 2.0 - 1.5), width)
        }
      }
    },
  )
}

// The middle of the left edge of someone's bars, which are `width` pixels wide.
fn place_for(
  camera: Camera,
  round: Round,
  friend: Friend,
  pose: Pose,
  width: F64,
  is_paused: Bool,
) -> Point {
  team = round.team

  // Those who share the load have a row under their feet, which rises to clear the pause's notice.
  if team.sharers().has(friend) {
    side = if team.footing(friend) is :anchor { anchor_side(team, friend) } else { 0.0 }
    x = tower_x + (side * (width + 8.0) - width / 2.0) / camera.scale
    return at(x, if is_paused { max(-24.0, camera.bottom + 52.0 / camera.scale) } else { -24.0 })
  }

  y = pose.neck.y - 14.0
  if team.footing(friend) is :back {
    at(-clearance(round, y, -1, 112.0) - width / camera.scale, y)
  } else {
    at(clearance(round, y, 1, 30.0), y)
  }
}

// How far to one side of the pole a gauge has to be, so that it hides no prize.
fn clearance(round: Round, y: F64, side: Int, least: F64) -> F64 {
  near = round.prizes.all.filter(
    hung => hung.taker is none and (F64(hung.height) - y).abs() < F64(hung.prize.radius) + 30.0
  )
  edge = near.map(hung => hung.out * side + hung.prize.radius + 10).max() else 0
  max(F64(edge), least)
}

fn draw_bar(pen: Pen, bar: Bar, corner: Point, width: F64, height: F64) {
  share = min(F64(bar.demand) / F64(max(bar.limit, 1)), 1.0)
  pen.box(corner, width, height, white, rounding: 4.0)
  pen.box(corner, width * share, height, color_of(worry(bar.demand, bar.limit)), rounding: 4.0)
}

fn label_bar(pen: Pen, bar: Bar, left: Point, width: F64) {
  pen.write(bar.label, left + at(4.0, 0.0), 10.0, ink, align: :left)
  pen.write("{bar.demand}/{bar.limit}", left + at(width - 4.0, 0.0), 10.0, ink, align: :right)
}

// A pointer beside the head of the friend whom the keys will command.
pub fn mark_selected(pen: Pen, pose: Pose, time: F64) {
  tip = pose.head() + at(-29.0 - 2.5 * (time * 5.0).sin(), 2.0)
  corners = [tip, tip + at(-16.0, 10.0), tip + at(-16.0, -10.0), tip]
  pen.line(corners, 5.0, white)
  pen.polygon(corners, red)
}
