// Where the prizes are drawn: on their strings, and then on the grass once they've been taken.
import /site/src/rules/prizes { Hung }
import /site/src/rules/round { Round }
import ./pen { Pen, Point, at, easing }
import ./pole
import ./prize_art

pub type Loot { places: List<Point> }

pub fn Loot.new(round: Round) -> Loot { Loot { places: round.prizes.all.map(on_its_string) } }

pub fn on_its_string(hung: Hung) -> Point { at(F64(hung.out), F64(hung.height)) }

fn on_the_grass(hung: Hung, index: Int, count: Int) -> Point {
  at((F64(index) - F64(count - 1) / 2.0) * 86.0, -74.0 + min(F64(hung.prize.radius), 32.0))
}

pub fn Loot.advance(edit self, round: Round, seconds: F64) {
  for i, hung in round.prizes.all {
    if hung.taker is none { continue }
    @places[i] = @places[i].toward(on_the_grass(hung, i, @places.size), easing(2.5, seconds))
  }
}

// The lowest are drawn first, so that their strings pass behind the prizes above them.
pub fn draw_hanging(pen: Pen, round: Round, time: F64) {
  wheel = F64(round.pole.height) - pole.wheel_drop
  for i, hung in round.prizes.all {
    if hung.taker is not none { continue }
    place = on_its_string(hung)
    if hung.prize is :flag {
      pen.placed(place, () => prize_art.draw(pen, :flag, time))
      continue
    }

    pen.line([at(place.x, wheel), place], 1.2, "#5b4630")
    pen.placed(
      place,
      tilt: 0.07 * (time * 1.6 + F64(i) * 2.0).sin(),
      () => prize_art.draw(pen, hung.prize, time),
    )
  }
}

pub fn Loot.draw_won(self, pen: Pen, round: Round, time: F64) {
  for i, hung in round.prizes.all {
    if hung.taker is not none {
      pen.placed(@places[i], () => prize_art.draw(pen, hung.prize, time))
    }
  }
}
