// The pole, with the grease that's left on it and the puddle that has come off.
import /site/src/rules/grease { Grease, band_height, full_coat }
import ./pen { Pen, at, red, scatter, white }

pub const radius = 10.0

// The prizes hang from a bamboo wheel, this far below the top.
pub const wheel_drop = 8.0

pub fn draw(pen: Pen, height: Int, grease: Grease) {
  top = F64(height)
  puddle = (F64(grease.ground) / 1000.0).sqrt()
  pen.oval(at(0.0, -1.0), 34.0 + puddle * 4.0, 8.0 + puddle * 0.6, "#a67f4c")
  pen.oval(at(0.0, -1.0), puddle * 4.0, puddle * 0.6, "#2a211bcc")

  pen.box(at(-radius, 0.0), radius * 2.0, top, "#ecd49a")
  for ring in 1..height / 30 {
    pen.line(
      [at(1.0 - radius, F64(ring) * 30.0), at(radius - 1.0, F64(ring) * 30.0)],
      1.2,
      "#b99a5c",
    )
  }

  coat(pen, grease)
  pen.box(at(radius - 5.0, 0.0), 5.0, top, "#00000022")
  wheel(pen, top - wheel_drop)
}

// The thicker the grease, the blacker and glossier it is.
fn coat(pen: Pen, grease: Grease) {
  shares = grease.bands.map(amount => F64(amount) / F64(full_coat))
  colors = shares.map(share => "rgb(30 22 18 / {(share * 1.08).clamp(0.0, 0.96).to_fixed(2)})")
  pen.fade(at(-radius, 0.0), radius * 2.0, F64(shares.size * band_height), colors)
  for band, share in shares {
    if share < 0.45 { continue }
    y = F64(band * band_height) + 4.0
    x = -5.0 + 2.0 * scatter(band)
    pen.line([at(x, y), at(x, y + 13.0 * scatter(band + 50))], 2.2, "#ffffff66")
    if scatter(band + 9) < 0.45 {
      pen.oval(
        at(if band % 2 == 0 { radius } else { -radius }, y),
        2.4 * share,
        7.0 * share,
        colors[band],
      )
    }
  }
}

fn wheel(pen: Pen, y: F64) {
  for x in [-112.0, 112.0] { pen.line([at(x, y), at(0.0, y + 8.0)], 2.5, "#8a6b35") }
  pen.curve(at(-118.0, y), at(0.0, y + 26.0), at(118.0, y), 4.0, "#a78443")
  pen.curve(at(-118.0, y), at(0.0, y - 22.0), at(118.0, y), 6.0, "#cfa856")
  for i in -7..=7 {
    x = F64(i) * 15.5
    peg = at(x, y - 11.0 * (1.0 - (x / 118.0).powi(2)) - 2.0)
    color = if i % 2 == 0 { red } else { white }
    pen.polygon([peg - at(7.0, 0.0), peg + at(7.0, 0.0), peg - at(0.0, 13.0)], color)
  }
}
