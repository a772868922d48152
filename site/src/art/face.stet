// What each friend looks like, and their faces.
import /site/src/rules/friends { Friend }
import ./pen { Pen, at, gold, ink, red, white }

pub data Look { skin: Str, shirt: Str, trousers: Str }

pub table look_of(friend: Friend) -> Look {
  :bambang => Look { skin: "#b5774a", shirt: "#e8453c", trousers: "#35405c" }
  :butet   => Look { skin: "#d39a68", shirt: "#f59a23", trousers: "#54334f" }
  :agus    => Look { skin: "#9c6238", shirt: "#36b26a", trousers: "#4a4038" }
  :wayan   => Look { skin: "#c48650", shirt: "#3b9be8", trousers: "#2f2f38" }
  :dewi    => Look { skin: "#dba878", shirt: "#b07ae6", trousers: "#2d4a5a" }
  :ujang   => Look { skin: "#bd7f4c", shirt: "#ffd93b", trousers: "#b8322f" }
}

pub type Mood = happy | thrilled | focused | resting | strained | scared | dazed

const hair = "#231815"
pub const head_radius = 18.0

// The head is centered on the origin. `gaze` turns it from -1, for left, to 1, for right.
pub fn draw(pen: Pen, friend: Friend, mood: Mood, gaze: F64) {
  skin = look_of(friend).skin
  behind_face(pen, friend)
  if friend is :dewi {
    pen.oval(at(gaze * 2.0, -1.0), 15.0, 15.5, skin)
  } else {
    for x in [-head_radius, head_radius] { pen.disc(at(x, -1.0), 4.0, skin) }
    pen.disc(at(0.0, 0.0), head_radius, skin)
  }

  over_face(pen, friend)
  pen.placed(at(gaze * 3.5, 0.0), () => {
    for side in [-1.0, 1.0] {
      pen.oval(
        at(side * 10.0, -6.0),
        3.4,
        2.4,
        if mood is :strained { "#f03a2a99" } else { "#f0503a40" },
      )
      pen.placed(at(side * 6.5, 0.0), () => eye(pen, mood, side))
    }

    pen.placed(at(0.0, -9.0), () => mouth(pen, mood))
    if friend is :bambang {
      pen.curve(at(-7.0, -7.0), at(0.0, -2.0), at(7.0, -7.0), 3.2, hair)
    }
  })
}

fn behind_face(pen: Pen, friend: Friend) {
  match friend {
    :butet => {
      pen.disc(at(0.0, 22.0), 9.0, hair)
      pen.disc(at(0.0, 4.0), 20.0, hair)
    }
    :dewi => {
      pen.polygon(
        [at(-18.0, -8.0), at(-17.0, -22.0), at(0.0, -31.0), at(17.0, -22.0), at(18.0, -8.0)],
        "#f6dfe8",
      )
      pen.disc(at(0.0, 1.0), 20.5, "#fdeef3")
    }
    :ujang => for i in -2..=2 {
      x = F64(i) * 6.5
      pen.polygon([at(x - 6.0, 10.0), at(x * 1.45, 27.0 - x.abs() * 0.4), at(x + 6.0, 10.0)], hair)
    }
    :agus => for i in -2..=2 {
      pen.disc(at(F64(i) * 7.5, 17.0 - F64(i * i) * 2.0), 8.0, hair)
    }
    :bambang | :wayan => {}
  }
}

fn over_face(pen: Pen, friend: Friend) {
  match friend {
    :bambang => {
      pen.dome(at(0.0, 0.0), 18.6, 0.09, 0.41, hair)
      pen.box(at(-16.0, 10.0), 32.0, 13.0, hair, rounding: 3.0)
    }
    :butet => {
      pen.dome(at(0.0, 0.0), 19.0, 0.16, 0.48, hair)
      pen.dome(at(0.0, 0.0), 19.0, 0.02, 0.3, hair)
      pen.disc(at(13.0, 15.0), 4.0, white)
      pen.disc(at(13.0, 15.0), 1.6, gold)
    }
    :agus => pen.dome(at(0.0, 0.0), 18.6, 0.1, 0.4, hair)
    :wayan => {
      pen.dome(at(0.0, 0.0), 19.0, 0.07, 0.43, hair)
      pen.polygon(
        [
          at(-18.5, 7.0), at(18.5, 7.0), at(17.0, 15.0), at(6.0, 27.0), at(1.0, 17.0),
          at(-17.0, 15.0),
        ],
        white,
      )
      pen.line([at(-17.0, 10.0), at(17.0, 11.0)], 1.6, gold)
    }
    :dewi => {}
    :ujang => {
      pen.dome(at(0.0, 0.0), 18.6, 0.08, 0.42, hair)
      pen.line([at(-15.5, 11.5), at(15.5, 11.5)], 3.4, red)
      pen.line([at(-16.5, 8.3), at(16.5, 8.3)], 3.0, white)
    }
  }
}

fn eye(pen: Pen, mood: Mood, side: F64) {
  match mood {
    :happy => pen.oval(at(0.0, 0.0), 2.0, 2.6, ink)
    :thrilled => pen.arc(at(0.0, -1.0), 3.0, 0.05, 0.45, 1.7, ink)
    :resting => pen.arc(at(0.0, 1.0), 3.0, 0.55, 0.95, 1.7, ink)
    :focused => {
      pen.disc(at(0.0, 0.0), 2.1, ink)
      pen.line([at(side * -3.0, 3.6), at(side * 3.5, 5.2)], 1.6, ink)
    }
    :strained =>
      pen.line([at(side * 3.0, 2.6), at(side * -2.5, 0.0), at(side * 3.0, -2.2)], 1.8, ink)
    :scared => {
      pen.disc(at(0.0, 1.0), 4.6, white)
      pen.disc(at(0.0, 0.5), 1.6, ink)
    }
    :dazed => for slope in [-2.5, 2.5] { pen.line([at(-2.5, slope), at(2.5, -slope)], 1.6, ink) }
  }
}

fn mouth(pen: Pen, mood: Mood) {
  match mood {
    :happy => pen.arc(at(0.0, 3.0), 5.5, 0.58, 0.92, 1.7, ink)
    :thrilled => {
      pen.dome(at(0.0, 2.0), 7.0, 0.5, 1.0, "#6e1d1a")
      pen.box(at(-5.5, -0.6), 11.0, 2.6, white)
    }
    :focused => pen.line([at(-3.5, -0.5), at(3.5, 0.0)], 1.7, ink)
    :resting => pen.disc(at(0.0, -1.0), 2.0, "#6e1d1a")
    :strained => {
      pen.box(at(-7.0, -4.0), 14.0, 6.5, ink, rounding: 3.0)
      pen.box(at(-6.0, -3.0), 12.0, 4.5, white, rounding: 2.0)
    }
    :scared => pen.oval(at(0.0, -1.5), 4.0, 5.2, "#6e1d1a")
    :dazed => pen.line([at(-5.0, -1.0), at(-2.0, 1.0), at(2.0, -1.5), at(5.0, 0.5)], 1.6, ink)
  }
}
