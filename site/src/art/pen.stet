// Shapes for a canvas. The scene is drawn in centimeters from the foot of the pole, with y upward.
import browser
import math { tau }

pub data Point { x: F64 = 0.0, y: F64 = 0.0 }
pub Point is vector

pub fn at(x: F64, y: F64) -> Point { Point { x, y } }
pub fn Point.length(self) -> F64 { @x.hypot(@y) }
pub fn Point.toward(self, other: Point, share: F64) -> Point { self + (other - self) * share }

pub const ink = "#2b1a14"
pub const red = "#d8262c"
pub const white = "#fffaf0"
pub const gold = "#ffc531"

// A number from 0 to 1 that looks random, and is the same in every frame.
pub fn scatter(seed: Int) -> F64 { ((F64(seed) * 12.9898).sin() * 43758.5453).floor_mod(1.0) }

// The share of the way to a goal that something covers in `seconds`, whatever the frame rate.
pub fn easing(rate: F64, seconds: F64) -> F64 { 1.0 - (-rate * seconds).exp() }

// Mixes two colors that are written as 0xrrggbb.
pub fn blend(from: Int, to: Int, share: F64) -> Text {
  [r, g, b] = [16, 8, 0].map(shift => {
    (start, end) = (F64((from >> shift) & 255), F64((to >> shift) & 255))
    (start + (end - start) * share).to_int_clamped(0, 255)
  }) else never

  "rgb({r} {g} {b})"
}

pub data Pen { context: CanvasRenderingContext2D }

pub fn Pen.disc(self, center: Point, radius: F64, color: Str) {
  @oval(center, radius, radius, color)
}

pub fn Pen.oval(self, center: Point, wide: F64, tall: F64, color: Str, tilt: F64 = 0.0) {
  @context.begin_path()
  @context.ellipse(center.x, center.y, wide, tall, tilt, 0, tau)
  @fill(color)
}

// Part of a circle, counterclockwise between two angles that are given in turns from the right.
pub fn Pen.arc(self, center: Point, radius: F64, from: F64, to: F64, width: F64, color: Str) {
  @context.begin_path()
  @context.arc(center.x, center.y, radius, from * tau, to * tau)
  @stroke(width, color)
}

// The same arc, filled as far as the straight line between its ends.
pub fn Pen.dome(self, center: Point, radius: F64, from: F64, to: F64, color: Str) {
  @context.begin_path()
  @context.arc(center.x, center.y, radius, from * tau, to * tau)
  @fill(color)
}

pub fn Pen.box(self, corner: Point, width: F64, height: F64, color: Str, rounding: F64 = 0.0) {
  @context.begin_path()
  @context.round_rect(corner.x, corner.y, width, height, rounding)
  @fill(color)
}

pub fn Pen.polygon(self, points: [Point], color: Str) {
  @trace(points)
  @fill(color)
}

pub fn Pen.line(self, points: [Point], width: F64, color: Str) {
  @trace(points)
  @stroke(width, color)
}

pub fn Pen.curve(self, from: Point, pull: Point, to: Point, width: F64, color: Str) {
  @trace([from])
  @context.quadratic_curve_to(pull.x, pull.y, to.x, to.y)
  @stroke(width, color)
}

// The shape between two curves that have the same ends.
pub fn Pen.leaf(self, from: Point, over: Point, to: Point, under: Point, color: Str) {
  @trace([from])
  @context.quadratic_curve_to(over.x, over.y, to.x, to.y)
  @context.quadratic_curve_to(under.x, under.y, from.x, from.y)
  @fill(color)
}

// Fills a box with colors that are evenly spaced from its bottom to its top.
pub fn Pen.fade(self, corner: Point, width: F64, height: F64, colors: [Text]) {
  gradient = @context.create_linear_gradient(0, corner.y, 0, corner.y + height)
  for i, color in colors {
    gradient.add_color_stop(F64(i) / F64(colors.size - 1), color)
  }

  @context.fill_style = gradient
  @context.fill_rect(corner.x, corner.y, width, height)
}

pub fn Pen.write(
  self,
  words: Str,
  place: Point,
  size: F64,
  color: Str,
  align: CanvasTextAlign = :center,
) {
  @context.save()
  @context.translate(place.x, place.y)

  // One font is scaled to every size, and turned back the right way up.
  @context.scale(size / 20.0, -size / 20.0)
  @context.font = "bold 20px ui-rounded, 'Trebuchet MS', system-ui, sans-serif"
  @context.text_align = align
  @context.text_baseline = :middle
  @context.fill_style = color
  @context.fill_text(words, 0, 0)
  @context.restore()
}

// Runs `draw` with the origin moved to `origin`.
pub fn Pen.placed(self, origin: Point, draw: fn(), scale: F64 = 1.0, tilt: F64 = 0.0) {
  @context.save()
  @context.translate(origin.x, origin.y)
  @context.rotate(tilt)
  @context.scale(scale, scale)
  draw()
  @context.restore()
}

pub fn Pen.faded(self, opacity: F64, draw: fn()) {
  @context.global_alpha = opacity.clamp(0.0, 1.0)
  draw()
  @context.global_alpha = 1
}

fn Pen.trace(self, points: [Point]) {
  @context.begin_path()
  for point in points { @context.line_to(point.x, point.y) }
}

fn Pen.fill(self, color: Str) {
  @context.fill_style = color
  @context.fill()
}

fn Pen.stroke(self, width: F64, color: Str) {
  @context.line_width = width
  @context.stroke_style = color
  @context.stroke()
}
