// Which part of the scene a canvas shows.
import browser
import ./pen { Pen, Point, at }

// The part that has to fit. It's centered on the pole, and any spare height goes to the sky.
pub data Shot { bottom: F64, height: F64, width: F64 }
pub Shot is vector

pub fn whole_pole(pole_height: Int) -> Shot {
  Shot { bottom: -85.0, height: F64(pole_height) + 195.0, width: 680.0 }
}

// `width` and `height` are the canvas's, in CSS pixels, and `scale` is in pixels a centimeter.
pub data Camera { width: F64, height: F64, scale: F64, bottom: F64 }

pub fn Camera.new(shot: Shot, width: F64, height: F64) -> Camera {
  scale = min(width / shot.width, height / shot.height)
  Camera { width, height, scale, bottom: shot.bottom }
}

// How far the picture extends to each side of the pole.
pub fn Camera.side(self) -> F64 { @width / 2.0 / @scale }
pub fn Camera.top(self) -> F64 { @bottom + @height / @scale }

pub fn Camera.scene_point(self, x: F64, y: F64) -> Point {
  at(x / @scale - @side(), @top() - y / @scale)
}

// Gives a canvas one pixel for each of the screen's, and returns a pen that draws in the scene.
pub fn Camera.pen_for(self, canvas: HTMLCanvasElement) -> Pen? {
  density = window.device_pixel_ratio.clamp(1.0, 2.0)
  width = (@width * density).round().to_int_clamped(1, 8192)
  height = (@height * density).round().to_int_clamped(1, 8192)
  if canvas.width != width { canvas.width = width }
  if canvas.height != height { canvas.height = height }

  context = try canvas.get_context("2d")
  zoom = @scale * density
  context.set_transform(zoom, 0, 0, -zoom, @side() * zoom, @top() * zoom)
  context.line_cap = :round
  context.line_join = :round
  Pen { context }
}
