// The sky, the volcano and the palms. `dusk` goes from 0 to 1 as the round's time runs out.
import ./camera { Camera }
import ./pen { Pen, Point, at, blend, scatter }

pub const horizon = 60.0

pub fn draw(pen: Pen, camera: Camera, time: F64, dusk: F64) {
  sky(pen, camera, dusk)
  for i in 0..7 { cloud(pen, i, time, dusk) }
  volcano(pen, dusk)
  hills(pen, camera, dusk)
  for i, x in [-1020.0, -860.0, -690.0, -520.0, -372.0, 335.0, 470.0, 660.0, 850.0, 1010.0] {
    if x.abs() < camera.side() + 150.0 { palm(pen, x, i, time, dusk) }
  }
}

fn sky(pen: Pen, camera: Camera, dusk: F64) {
  glow = dusk * dusk
  colors = [
    blend(0xf3f6dc, 0xffd27a, glow),
    blend(0xa9e0f0, 0xf8a27c, glow),
    blend(0x4fb2e6, 0x7d7cbd, glow),
  ]
  pen.fade(at(-camera.side(), 0.0), camera.side() * 2.0, max(camera.top(), 620.0), colors)

  sun = at(-230.0 + 70.0 * dusk, 560.0 - 310.0 * dusk)
  pen.disc(sun, 95.0, "#fff6c822")
  pen.disc(sun, 64.0, "#fff6c844")
  pen.disc(sun, 40.0, blend(0xfffbe0, 0xffe9a8, glow))
}

fn cloud(pen: Pen, index: Int, time: F64, dusk: F64) {
  drift = F64(index) * 330.0 + time * (3.0 + 4.0 * scatter(index))
  center = at(drift.floor_mod(2300.0) - 1150.0, 430.0 + 520.0 * scatter(index + 20))
  color = blend(0xffffff, 0xffd9c0, dusk * dusk)
  pen.placed(center, scale: 0.7 + 0.6 * scatter(index + 40), () => {
    pen.box(at(-95.0, 0.0), 190.0, 32.0, color, rounding: 16.0)
    pen.disc(at(-38.0, 32.0), 30.0, color)
    pen.disc(at(8.0, 42.0), 40.0, color)
    pen.disc(at(50.0, 27.0), 24.0, color)
  })
}

fn volcano(pen: Pen, dusk: F64) {
  far = [at(-900.0, horizon), at(-520.0, 300.0), at(-470.0, 306.0), at(-60.0, horizon)]
  pen.polygon(far, blend(0xa5c8d6, 0xc996a0, dusk * dusk))

  (west, east) = (at(205.0, 400.0), at(275.0, 404.0))
  cone = [
    at(-330.0, horizon),
    at(60.0, 270.0),
    west,
    at(240.0, 390.0),
    east,
    at(430.0, 260.0),
    at(860.0, horizon),
  ]
  pen.polygon(cone, blend(0x8fb5cb, 0xab84a2, dusk * dusk))
  shade = [
    at(240.0, 390.0),
    east,
    at(430.0, 260.0),
    at(860.0, horizon),
    at(380.0, horizon),
    at(290.0, 270.0),
  ]
  pen.polygon(shade, "#2c3e6b1c")
}

fn hills(pen: Pen, camera: Camera, dusk: F64) {
  count = (camera.side() / 70.0).to_int_clamped(0, 60) + 1
  (far, near) = (blend(0x7fb78c, 0x8a8f74, dusk * dusk), blend(0x55a06b, 0x5f7a57, dusk * dusk))
  for i in -count..=count {
    pen.disc(at(F64(i) * 70.0, 120.0 + 40.0 * scatter(i + 90)), 62.0, far)
  }

  for i in -count..=count {
    pen.disc(at(F64(i) * 70.0 + 30.0, 80.0 + 35.0 * scatter(i + 300)), 56.0, near)
  }
}

fn palm(pen: Pen, x: F64, index: Int, time: F64, dusk: F64) {
  lean = (scatter(index + 7) - 0.5) * 110.0
  crown = at(x + lean, 330.0 + 120.0 * scatter(index + 3))
  pen.curve(at(x, horizon), at(x - lean * 0.2, 250.0), crown, 11.0, "#86694c")

  color = blend(0x2f8a52, 0x3c6647, dusk * dusk)
  for frond in 0..6 {
    angle = -0.55 + F64(frond) * 0.85 + 0.05 * (time * 1.3 + F64(frond + index)).sin()
    tip = crown + at(angle.cos() * 105.0, angle.sin() * 62.0 - 14.0)
    middle = crown.toward(tip, 0.5)
    pen.leaf(crown, middle + at(0.0, 52.0), tip, middle + at(angle.cos() * 6.0 - 4.0, 12.0), color)
  }

  for nut in [-7.0, 7.0] { pen.disc(crown + at(nut, -8.0), 8.0, "#6b5a2a") }
}
