// The houses, the bunting, the neighbors who have come to watch, and the ground.
import ./camera { Camera }
import ./landscape { horizon }
import ./pen { Pen, at, red, scatter, white }

const walls = ["#f6e7c8", "#cfe6d8", "#f5d3c0", "#d9e2f0"]
const clothes = ["#c9605a", "#f2ead8", "#d9b55c", "#6f9db8", "#f2ead8", "#86aa7c", "#a784ad"]
const skins = ["#c99468", "#b47e55", "#d6a67c"]

fn pick(colors: [Str], seed: Int) -> Str {
  colors[(scatter(seed) * F64(colors.size)).to_int_clamped(0, colors.size - 1)]
}

// `cheer` goes from 0, when the crowd is standing about, to 1, when it's jumping.
pub fn draw(pen: Pen, camera: Camera, time: F64, cheer: F64) {
  blocks = (camera.side() / 290.0).to_int_clamped(0, 20) + 1
  for i in -blocks..blocks { house(pen, F64(i) * 290.0 + 145.0 + F64(i).sign() * 20.0, i) }
  for i in -blocks / 2..=blocks / 2 + 1 {
    left = F64(i) * 580.0 - 290.0
    bunting(pen, left, time)
    banner(pen, left, time)
  }

  ground(pen, camera)
  heads = (camera.side() / 27.0).to_int_clamped(0, 200) + 1
  for i in -heads..=heads { neighbor(pen, i, time, cheer) }

  // A haze pushes all of this back, so that the team stands out in front of it.
  pen.fade(at(-camera.side(), 20.0), camera.side() * 2.0, 260.0, [
    "#fff3dc00", "#fff3dc66", "#fff3dc44", "#fff3dc00",
  ])
}

fn house(pen: Pen, x: F64, index: Int) {
  eaves = 140.0 + 22.0 * scatter(index + 60)
  pen.box(at(x - 85.0, horizon), 170.0, eaves - horizon, walls[index.floor_mod(walls.size)])
  for left in [-62.0, 28.0] {
    pen.box(at(x + left, eaves - 44.0), 34.0, 28.0, "#5f8580", rounding: 3.0)
  }

  roof = [
    at(-108.0, 0.0), at(-58.0, 30.0), at(-34.0, 66.0), at(34.0, 66.0), at(58.0, 30.0),
    at(108.0, 0.0),
  ]
  pen.placed(at(x, eaves), () => {
    pen.polygon(roof, pick(["#c9694a", "#b85c44", "#d27d52"], index + 11))
    pen.line([at(-58.0, 30.0), at(58.0, 30.0)], 2.5, "#00000022")
    pen.line([at(-106.0, 0.0), at(106.0, 0.0)], 5.0, "#8d4534")
  })
}

fn bunting(pen: Pen, left: F64, time: F64) {
  pen.curve(at(left, 270.0), at(left + 290.0, 190.0), at(left + 580.0, 270.0), 1.2, "#6b5646")
  for i in 1..26 {
    along = F64(i) / 26.0
    peg = at(left + 580.0 * along, 270.0 - 160.0 * along * (1.0 - along))
    tip = peg + at(3.0 * (time * 2.5 + F64(i)).sin(), -19.0)
    pen.polygon([peg - at(8.0, 0.0), peg + at(8.0, 0.0), tip], if i % 2 == 0 { red } else { white })
  }
}

// An umbul-umbul is a tall, thin flag on a bamboo cane.
fn banner(pen: Pen, x: F64, time: F64) {
  flutter = 7.0 * (time * 1.7 + x).sin()
  (foot, tip) = (at(x, 150.0), at(x + 8.0, 345.0))
  pen.leaf(foot, at(x + 72.0 + flutter, 180.0), tip, at(x, 270.0), white)
  pen.leaf(foot, at(x + 36.0 + flutter / 2.0, 200.0), tip, at(x, 270.0), red)
  pen.curve(at(x, horizon), at(x - 3.0, 290.0), tip, 4.0, "#a89452")
}

fn ground(pen: Pen, camera: Camera) {
  corner = at(-camera.side(), camera.bottom)
  pen.fade(corner, camera.side() * 2.0, horizon - camera.bottom, ["#5f9e48", "#8cc063"])
  pen.oval(at(0.0, -22.0), 430.0, 58.0, "#d2a869")
  pen.oval(at(0.0, -18.0), 370.0, 46.0, "#dfb97e")
}

fn neighbor(pen: Pen, index: Int, time: F64, cheer: F64) {
  seed = index * 5 + 1000
  hop = (time * (5.0 + 3.0 * scatter(seed)) + F64(index)).sin().abs() * (1.0 + 11.0 * cheer)
  place = at(F64(index) * 27.0 + 10.0 * scatter(seed + 1), 42.0 + 8.0 * scatter(seed + 2) + hop)
  skin = pick(skins, seed + 3)
  pen.placed(place, scale: 0.72 + 0.3 * scatter(seed + 4), () => {
    raise = if scatter(seed + 2) < cheer + 0.08 { 76.0 } else { 26.0 }
    pen.line([at(-16.0, raise), at(-9.0, 48.0), at(9.0, 48.0), at(16.0, raise)], 5.0, skin)
    pen.line([at(-5.0, 0.0), at(-4.0, 26.0), at(4.0, 26.0), at(5.0, 0.0)], 7.0, "#66606e")
    pen.box(at(-11.0, 22.0), 22.0, 32.0, pick(clothes, seed), rounding: 7.0)
    pen.disc(
      at(0.0, 65.0),
      10.5,
      pick(["#4a3a34", "#4a3a34", "#4a3a34", "#e9dcc8", "#b56a7c"], seed + 1),
    )
    pen.disc(at(0.0, 62.0), 8.0, skin)
  })
}
