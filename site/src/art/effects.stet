// Splashes, sweat, confetti and shouts. They're only for show, and the rules never hear of them.
import math { tau }
import random { Rng }
import ./pen { Pen, Point, at, ink, white }

pub table Spray | colors: [Str] | count: Int | speed: F64 | gravity: F64 | size: F64
    | seconds: F64 {
  grease   | ["#261c16", "#3d2e22"]            | 14 | 170.0 | 700.0 | 3.2  | 0.8
  dust     | ["#ecd3a2", "#f6e6c4"]            | 12 | 130.0 | 60.0  | 11.0 | 0.7
  sweat    | ["#e4f6ff"]                       | 1  | 110.0 | 500.0 | 2.8  | 0.5
  confetti | ["#d8262c", "#fffaf0", "#ffc531"] | 46 | 290.0 | 230.0 | 4.5  | 2.2
}

data Speck { spray: Spray, shade: Int, place: Point, velocity: Point, age: F64 = 0.0 }
data Shout { words: Text, place: Point, age: F64 = 0.0 }

const shout_seconds = 1.8

pub type Effects { specks: List<Speck> = [], shouts: List<Shout> = [], dice: Rng }

pub fn Effects.new() -> Effects { Effects { dice: random.new(17) } }

pub fn Effects.spray(edit self, spray: Spray, place: Point) {
  for i in 0..spray.count {
    (angle, speed) = (@dice.float() * tau / 2.0, spray.speed * (0.3 + 0.7 * @dice.float()))
    velocity = at(angle.cos(), angle.sin()) * speed
    @specks.push(Speck { spray, shade: i % spray.colors.size, place, velocity })
  }
}

// Sprays about `rate` times a second, if it's called in every frame.
pub fn Effects.trickle(edit self, spray: Spray, place: Point, rate: F64, seconds: F64) {
  if @dice.float() < rate * seconds { @spray(spray, place) }
}

// It replaces any shout that it would overlap.
pub fn Effects.shout(edit self, take words: Text, place: Point) {
  @shouts.retain(other => (other.place - place).length() > 60.0)
  @shouts.push(Shout { words, place })
}

pub fn Effects.advance(edit self, seconds: F64) {
  for edit speck in @specks {
    speck.age += seconds
    speck.velocity.y -= speck.spray.gravity * seconds
    speck.place += speck.velocity * seconds
  }

  for edit shout in @shouts { shout.age += seconds }
  @specks.retain(speck => speck.age < speck.spray.seconds)
  @shouts.retain(shout => shout.age < shout_seconds)
}

// `pixel` is the size of one pixel in the scene, which keeps the words the same size at any zoom.
pub fn Effects.draw(self, pen: Pen, pixel: F64) {
  for speck in @specks {
    size = speck.spray.size * min(2.5 * (1.0 - speck.age / speck.spray.seconds), 1.0)
    pen.oval(
      speck.place,
      size,
      size * 0.7,
      speck.spray.colors[speck.shade],
      tilt: speck.age * speck.velocity.x / 15.0,
    )
  }

  for shout in @shouts {
    pop = min(shout.age * 8.0 + 0.3, 1.0)
    pen.faded((shout_seconds - shout.age) * 3.0, () => {
      pen.placed(
        shout.place + at(0.0, shout.age * 16.0),
        scale: pixel * pop,
        () => bubble(pen, shout.words),
      )
    })
  }
}

fn bubble(pen: Pen, words: Str) {
  width = F64(words.size) * 8.6 + 20.0
  pen.box(at(-width / 2.0 - 1.5, -14.5), width + 3.0, 29.0, ink, rounding: 14.5)
  pen.box(at(-width / 2.0, -13.0), width, 26.0, white, rounding: 13.0)
  pen.write(words, at(0.0, -0.5), 13.0, ink)
}
