// Each prize is drawn around the origin, and about fills the circle that the rules give it.
import /site/src/rules/prizes { Prize }
import ./pen { Pen, at, gold, ink, red, white }

pub fn draw(pen: Pen, prize: Prize, time: F64) {
  match prize {
    :crackers => crackers(pen)
    :sandals => sandals(pen)
    :noodles => noodles(pen)
    :kettle => kettle(pen)
    :fan => fan(pen, time)
    :cooker => cooker(pen)
    :tv => television(pen)
    :bicycle => bicycle(pen)
    :flag => flag(pen, time)
  }
}

fn crackers(pen: Pen) {
  pen.box(at(-17.0, -20.0), 34.0, 36.0, "#1f7fb5", rounding: 3.0)
  pen.box(at(-11.0, 15.0), 22.0, 6.0, "#15587f", rounding: 2.0)
  pen.box(at(-12.0, -15.0), 24.0, 25.0, "#cfeaf5", rounding: 2.0)
  for middle in [at(-5.0, -8.0), at(5.0, -7.0), at(0.0, 2.0)] {
    pen.disc(middle, 6.5, "#fff3d0")
    pen.arc(middle, 3.2, 0.0, 0.8, 1.0, "#dcb672")
  }
}

fn sandals(pen: Pen) {
  for side in [-1.0, 1.0] {
    pen.placed(at(side * 9.0, 0.0), tilt: side * 0.16, () => {
      pen.oval(at(0.0, 0.0), 9.0, 20.0, "#178f52")
      pen.oval(at(0.0, 0.5), 7.0, 18.0, white)
      pen.line([at(-6.0, -3.0), at(0.0, 11.0), at(6.0, -3.0)], 3.0, "#178f52")
    })
  }
}

fn noodles(pen: Pen) {
  pen.box(at(-23.0, -16.0), 46.0, 34.0, "#d29b56", rounding: 2.0)
  pen.box(at(-23.0, 12.0), 46.0, 6.0, "#b57f40", rounding: 2.0)
  pen.box(at(-23.0, -10.0), 46.0, 17.0, red)
  pen.write("MIE", at(0.0, -2.0), 14.0, gold)
}

fn kettle(pen: Pen) {
  pen.arc(at(0.0, 7.0), 14.0, 0.0, 0.5, 3.0, ink)
  pen.curve(at(13.0, -10.0), at(22.0, -8.0), at(25.0, 6.0), 5.5, "#d99a1e")
  pen.dome(at(0.0, -10.0), 19.0, -0.06, 0.56, "#f2b632")
  pen.disc(at(0.0, 11.0), 3.0, ink)
  pen.arc(at(0.0, -10.0), 13.0, 0.33, 0.46, 2.5, "#fff2c2")
}

fn fan(pen: Pen, time: F64) {
  hub = at(0.0, 6.0)
  pen.line([hub, at(0.0, -22.0)], 5.0, "#2a5f9e")
  pen.box(at(-14.0, -27.0), 28.0, 7.0, "#2a5f9e", rounding: 3.0)
  pen.disc(hub, 20.0, "#eef7fb")
  for blade in 0..3 {
    tilt = time * 1.5 + F64(blade) * 2.094
    pen.placed(hub, tilt: tilt, () => pen.oval(at(9.0, 0.0), 9.0, 5.5, "#48a9dc"))
  }

  pen.arc(hub, 20.0, 0.0, 1.0, 2.2, "#2a5f9e")
  pen.disc(hub, 4.0, "#2a5f9e")
}

fn cooker(pen: Pen) {
  pen.arc(at(0.0, 13.0), 8.0, 0.0, 0.5, 3.0, "#a3305a")
  pen.box(at(-20.0, -20.0), 40.0, 36.0, "#d9507f", rounding: 9.0)
  pen.box(at(-20.0, -15.0), 40.0, 22.0, white)
  pen.box(at(-6.0, -14.0), 12.0, 13.0, "#a3305a", rounding: 3.0)
  pen.disc(at(0.0, -5.0), 2.0, gold)
  for x in [-13.0, 13.0] { pen.disc(at(x, -2.0), 2.6, "#f2a0bd") }
}

fn television(pen: Pen) {
  pen.line([at(-12.0, -25.0), at(0.0, -17.0), at(12.0, -25.0)], 3.5, ink)
  pen.box(at(-31.0, -19.0), 62.0, 42.0, ink, rounding: 4.0)
  pen.box(at(-27.5, -15.5), 55.0, 35.0, "#8fdcf0")
  pen.polygon(
    [at(-27.5, -15.5), at(-6.0, 8.0), at(5.0, -4.0), at(13.0, 3.0), at(27.5, -15.5)],
    "#2f9a62",
  )
  pen.disc(at(17.0, 12.0), 4.5, gold)
}

fn bicycle(pen: Pen) {
  (rear, front, crank) = (at(-29.0, -12.0), at(30.0, -12.0), at(-3.0, -12.0))
  (seat, stem) = (at(-13.0, 17.0), at(20.0, 18.0))
  for hub in [rear, front] {
    pen.disc(hub, 19.0, "#ffffff55")
    for spoke in 0..4 {
      pen.placed(
        hub,
        tilt: F64(spoke) * 0.785,
        () => pen.line([at(-18.0, 0.0), at(18.0, 0.0)], 0.7, "#6d6a70"),
      )
    }

    pen.arc(hub, 19.0, 0.0, 1.0, 4.0, ink)
  }

  pen.line([crank, rear, seat, crank, stem, seat], 3.8, red)
  pen.line([front, at(17.0, 29.0)], 3.8, red)
  pen.line([at(9.0, 31.0), at(17.0, 29.0), at(24.0, 32.0)], 3.2, ink)
  pen.line([at(-21.0, 23.0), at(-8.0, 22.0)], 5.0, ink)
  pen.disc(crank, 4.5, "#6d6a70")
}

fn flag(pen: Pen, time: F64) {
  ripple =
    List.filled_by(9, i => at(F64(i) * 7.5, (time * 5.0 - F64(i) * 0.8).sin() * F64(i) * 0.55))
  for (bottom, color) in [(0.0, white), (19.0, red)] {
    lower = ripple.map(point => point + at(0.0, bottom))
    upper = ripple.reversed().map(point => point + at(0.0, bottom + 19.5))
    pen.polygon(lower + upper, color)
  }

  pen.line([at(0.0, -40.0), at(0.0, 40.0)], 3.5, "#b28b42")
  pen.disc(at(0.0, 42.0), 3.5, gold)
}
