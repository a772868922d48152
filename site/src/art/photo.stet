// The picture at the end of a round, in which the team poses with whatever it brought down.
import /site/src/rules/friends { Friend }
import /site/src/rules/prizes { Prize }
import /site/src/rules/round { Round }
import /site/src/wording
import ./camera { Camera, Shot }
import ./face { Mood }
import ./figure { Pose }
import ./pen { Pen, Point, at, ink, red, white }
import ./poses

pub const shot = Shot { bottom: -125.0, height: 440.0, width: 500.0 }

// In seconds from when the team begins to pose: when the flash goes off, and when it has faded.
const flash_starts = 1.1
pub const flash_ends = 1.6

const lineup: [Friend; _] = [:wayan, :butet, :bambang, :ujang, :agus, :dewi]

// These stand on the ground, since they're too big to hold up.
fn is_bulky(prize: Prize) -> Bool { prize is :bicycle | :tv }

// They're also nearer the camera.
pub fn scale_of(prize: Prize) -> F64 {
  if is_bulky(prize) { 1.45 } else { 1.0 }
}

// The dearest go to the middle of the line, and nobody holds two.
fn held_by(round: Round, friend: Friend) -> Prize? {
  prizes = round.prizes.won().map(hung => hung.prize).filter(prize => not is_bulky(prize))
  turn = try [Friend.ujang, :bambang, :agus, :butet, :dewi, :wayan].find(friend)
  prizes.sorted_by(prize => -prize.rupiah).get(turn)
}

pub fn mood_of(round: Round, friend: Friend) -> Mood {
  if held_by(round, friend) is not none or round.prizes.stars() >= 2 { return :thrilled }
  if round.prizes.stars() == 0 and Int(friend) % 2 == 0 { :resting } else { :happy }
}

pub fn pose_of(round: Round, friend: Friend, time: F64) -> Pose {
  position = lineup.find(friend) else panic("everyone is in the lineup")
  var pose = poses.standing(friend, at(F64(position) * 69.0 - 176.0, -14.0))
  bob = (time * 4.0 + F64(position) * 1.3).sin() * 2.0
  pose.left_hand = pose.hip + at(-19.0, 14.0)
  pose.right_hand = if round.prizes.stars() == 0 {
    // They scratch their heads.
    pose.neck + at(22.0, 32.0 + bob * 1.5)
  } else {
    pose.neck + at(33.0, 47.0 + bob)
  }

  pose
}

// Where a prize that was won goes in the picture.
pub fn place_of(round: Round, prize: Prize, time: F64) -> Point {
  if prize is :bicycle { return at(-138.0, -5.0) }
  holder =
    Friend.all.first_where(friend => held_by(round, friend) == prize) else return at(135.0, -12.0)
  pose_of(round, holder, time).right_hand
    + at(0.0, F64(prize.radius) + if prize is :flag { 8.0 } else { 0.0 })
}

// The print's white border and its caption, which appear under the flash.
pub fn draw_print(pen: Pen, camera: Camera, round: Round, seconds: F64) {
  if seconds < flash_starts { return }

  (left, width, height) = (-camera.side(), camera.side() * 2.0, camera.top() - camera.bottom)
  corner = at(left, camera.bottom)
  pen.box(corner, width, height, "#ff9d3c14")
  pen.box(corner, width, 70.0, white)
  pen.box(at(left, camera.top() - 12.0), width, 12.0, white)
  for x in [left, camera.side() - 12.0] { pen.box(at(x, camera.bottom), 12.0, height, white) }

  pen.write(wording.verdict(round), at(0.0, camera.bottom + 45.0), 23.0, red)
  winnings = wording.rupiah(round.prizes.rupiah_won())
  pen.write("{round.pole.title}  ·  {winnings}", at(0.0, camera.bottom + 20.0), 13.0, ink)
  pen.faded((flash_ends - seconds) * 1.6, () => pen.box(corner, width, height, white))
}
