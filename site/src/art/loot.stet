// Where the prizes are drawn: on their strings, and then on the grass once they've been taken.
import /site/src/rules/prizes { Hung, Prize }
import /site/src/rules/round { Round }
import ./pen { Pen, Point, at }
import ./pole
import ./prize_art

pub type Loot { places: List<Point> }

pub fn Loot.new(round: Round) -> Loot {
  var loot = Loot { places: round.prizes.all.map(on_its_string) }
  loot.drop_to_grass(round, 1.0)
  loot
}

pub fn on_its_string(hung: Hung) -> Point { at(F64(hung.out), F64(hung.height)) }

fn on_the_grass(hung: Hung, index: Int, count: Int) -> Point {
  at((F64(index) - F64(count - 1) / 2.0) * 86.0, -74.0 + min(F64(hung.prize.radius), 32.0))
}

pub fn Loot.drop_to_grass(edit self, round: Round, share: F64) {
  count = @places.size
  @move_toward(round, share, (i, hung) => on_the_grass(hung, i, count))
}

// Moves each prize that's been won a share of the way to its goal.
pub fn Loot.move_toward(edit self, round: Round, share: F64, goal: fn(Int, Hung) -> Point) {
  for i, hung in round.prizes.all {
    if hung.taker is not none { @places[i] = @places[i].toward(goal(i, hung), share) }
  }
}

// The lowest are drawn first, so that their strings pass behind the prizes above them.
pub fn draw_hanging(pen: Pen, round: Round, time: F64) {
  wheel = F64(round.pole.height) - pole.wheel_drop
  for i, hung in round.prizes.all {
    if hung.taker is not none { continue }
    place = on_its_string(hung)
    if hung.prize is :flag {
      pen.placed(place, () => prize_art.draw(pen, :flag, time))
      continue
    }

    pen.line([at(place.x, wheel), place], 1.2, "#5b4630")
    pen.placed(
      place,
      tilt: 0.07 * (time * 1.6 + F64(i) * 2.0).sin(),
      () => prize_art.draw(pen, hung.prize, time),
    )
  }
}

pub fn Loot.draw_won(self, pen: Pen, round: Round, time: F64, scale_of: fn(Prize) -> F64) {
  for i, hung in round.prizes.all {
    if hung.taker is none { continue }
    pen.placed(@places[i], scale: scale_of(hung.prize), () => prize_art.draw(pen, hung.prize, time))
  }
}
