// The picture of a round. It only shows what the rules have decided, and smooths over their ticks.
import browser
import /site/src/rules/climber { ticks_a_second }
import /site/src/rules/events { Event }
import /site/src/rules/friends { Friend }
import /site/src/rules/round { Round }
import /site/src/wording
import ./camera { Camera, Shot, whole_pole }
import ./effects { Effects }
import ./figure { Pose }
import ./gauges
import ./landscape
import ./loot { Loot }
import ./pen { Pen, Point, at, easing }
import ./photo
import ./pole
import ./poses { mood_of, pose_of }
import ./village

pub type Stage {
  shot: Shot,
  loot: Loot,
  poses: List<Pose>,
  effects: Effects,
  cheer: F64 = 0.0,
  dusk: F64 = 0.0,
  time: F64 = 0.0,
  // How many seconds ago the team began to pose, if it has.
  posed_for: F64? = none,
}

pub fn Stage.new(round: Round) -> Stage {
  Stage {
    shot: whole_pole(round.pole.height),
    loot: Loot(round),
    effects: Effects(),
    poses: Friend.all.map(friend => pose_of(round, friend, 0.0)),
  }
}

// The camera and the friends glide to their places in a new round, and the rest starts afresh.
pub fn Stage.begin(edit self, round: Round) {
  @loot = Loot(round)
  @effects = Effects()
  @posed_for = none
}

pub fn Stage.gather_for_photo(edit self) {
  if @posed_for is none {
    @posed_for = 0.0
    @effects = Effects()
  }
}

pub fn Stage.is_photo_finished(self) -> Bool {
  @posed_for is some(seconds) and seconds >= photo.flash_ends
}

pub fn Stage.advance(edit self, round: Round, seconds: F64) {
  @time += seconds
  @effects.advance(seconds)
  if @posed_for is some(so_far) {
    @posed_for = so_far + seconds
    @move_into_photo(round, seconds)
  } else {
    @follow_round(round, seconds)
  }
}

fn Stage.follow_round(edit self, round: Round, seconds: F64) {
  @shot += (whole_pole(round.pole.height) - @shot) * easing(5.0, seconds)
  @dusk += (F64(round.ticks) / F64(round.pole.seconds * ticks_a_second) - @dusk)
    * easing(3.0, seconds)
  @loot.drop_to_grass(round, easing(2.5, seconds))

  // The taller the tower, the more excited the crowd stays.
  @cheer += (F64(round.team.tower.stack.size) * 0.08 - @cheer) * easing(0.7, seconds)
  for i, friend in Friend.all {
    @poses[i] += (pose_of(round, friend, @time) - @poses[i]) * easing(16.0, seconds)
    sweat = max(F64(round.team.strain(friend)) - 60.0, 0.0) * 0.3
    @effects.trickle(:sweat, @poses[i].head() + at(0.0, 14.0), sweat, seconds)
  }
}

fn Stage.move_into_photo(edit self, round: Round, seconds: F64) {
  share = easing(5.0, seconds)
  stars = F64(round.prizes.stars())
  @shot += (photo.shot - @shot) * share
  @dusk += (0.92 - @dusk) * share
  @cheer = stars / 3.0
  @loot.move_toward(round, share, (_, hung) => photo.place_of(round, hung.prize, @time))
  for i, friend in Friend.all {
    @poses[i] += (photo.pose_of(round, friend, @time) - @poses[i]) * share
  }

  @effects.trickle(:confetti, at((@time * 7.0).sin() * 200.0, 330.0), stars * 0.3, seconds)
}

const yelps = ["Aduh!", "Waaah!", "Licin!", "Awas!", "Aduuh!", "Eh, eh!"]

pub fn Stage.react(edit self, event: Event) {
  match event {
    :slipped(friend) => {
      @effects.spray(:grease, @poses[Int(friend)].right_hand)
      @effects.shout(yelps[Int(friend)], @poses[Int(friend)].head() + at(-90.0, 0.0))
    }
    :landed(friend) => @effects.spray(:dust, at(@poses[Int(friend)].hip.x, 0.0))
    :stood(friend, level) => if level > 0 {
      @effects.shout("Hup!", @poses[Int(friend)].head() + at(-60.0, 10.0))
    }
    :took(friend, prize) => {
      place = @poses[Int(friend)].head()
      @cheer = 1.0
      @effects.spray(:confetti, place)
      @effects.shout("{prize.title}! {wording.rupiah(prize.rupiah)}", place + at(0.0, 45.0))
    }
  }
}

// The gauges are only drawn while the player has someone selected.
pub fn Stage.draw(
  self,
  canvas: HTMLCanvasElement,
  round: Round,
  selected: Friend?,
  is_paused: Bool,
) {
  camera = Camera(@shot, F64(max(canvas.client_width, 1)), F64(max(canvas.client_height, 1)))
  pen = camera.pen_for(canvas) else return
  landscape.draw(pen, camera, @time, @dusk)
  village.draw(pen, camera, @time, @cheer)
  loot.draw_hanging(pen, round, @time)
  pole.draw(pen, round.pole.height, round.team.grease)
  @draw_team(pen, round)
  @loot.draw_won(pen, round, @time, prize => if @posed_for is none {
    1.0
  } else {
    photo.scale_of(prize)
  })

  if selected is some(chosen) {
    for i, friend in Friend.all {
      gauges.draw(pen, camera, round, friend, @poses[i], is_paused)
    }

    gauges.mark_selected(pen, @poses[Int(chosen)], @time)
  }

  @effects.draw(pen, 1.0 / camera.scale)
  if @posed_for is some(seconds) { photo.draw_print(pen, camera, round, seconds) }
}

// Who is under the pointer, or near enough for a finger.
pub fn Stage.friend_at(self, event: PointerEvent) -> Friend? {
  point = Camera(@shot, event.width, event.height).scene_point(event.x, event.y)
  nearest = try Friend.all.min_by(friend => @distance_to(friend, point))
  if @distance_to(nearest, point) < 85 { nearest } else { none }
}

fn Stage.distance_to(self, friend: Friend, point: Point) -> Int {
  pose = @poses[Int(friend)]
  (pose.hip.toward(pose.neck, 0.5) - point).length().to_int_clamped(0, 100_000)
}

// The highest are drawn first, so that each head is in front of the legs that stand over it.
fn back_to_front(round: Round) -> List<Friend> {
  team = round.team
  Friend.all.sorted_by(friend => (team.footing(friend) is not :stack, -team.tower.feet(friend)))
}

fn Stage.draw_team(self, pen: Pen, round: Round) {
  for pose in @poses {
    lowest = min(pose.left_foot.y, pose.right_foot.y)
    if lowest < 20.0 {
      pen.oval(at(pose.hip.x, min(lowest, 0.0)), 36.0, 7.0, "#5a3a1a33")
    }
  }

  for friend in back_to_front(round) {
    mood = if @posed_for is none {
      mood_of(round.team, friend)
    } else {
      photo.mood_of(round, friend)
    }

    figure.draw(pen, friend, @poses[Int(friend)], mood, round.team.grease)
  }
}
