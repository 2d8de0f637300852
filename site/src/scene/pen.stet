// The few kinds of mark that the pictures are made of.
import browser
import math { tau }

pub data Pen { context: CanvasRenderingContext2D }

// A path is written as it is in SVG.
pub fn Pen.shape(self, color: Str, path: Str) {
  @context.fill_style = color
  @context.fill(Path2D(path))
}

pub fn Pen.line(self, color: Str, width: F64, path: Str) {
  @context.stroke_style = color
  @context.line_width = width
  @context.line_cap = :round
  @context.line_join = :round
  @context.stroke(Path2D(path))
}

pub fn Pen.box(self, color: Str, x: F64, y: F64, width: F64, height: F64, radius: F64 = 0.0) {
  @context.fill_style = color
  @context.begin_path()
  @context.round_rect(x, y, width, height, radius)
  @context.fill()
}

pub fn Pen.oval(self, color: Str, x: F64, y: F64, radius_x: F64, radius_y: F64) {
  @context.fill_style = color
  @context.begin_path()
  @context.ellipse(x, y, radius_x, radius_y, 0, 0, tau)
  @context.fill()
}

pub fn Pen.dot(self, color: Str, x: F64, y: F64, radius: F64) { @oval(color, x, y, radius, radius) }

// Fills a path with a color that changes from one height to another.
pub fn Pen.wash(self, top: (F64, Str), bottom: (F64, Str), path: Str) {
  gradient = @context.create_linear_gradient(0, top.0, 0, bottom.0)
  gradient.add_color_stop(0, top.1)
  gradient.add_color_stop(1, bottom.1)
  @context.fill_style = gradient
  @context.fill(Path2D(path))
}

// The words are centered on the point.
pub fn Pen.write(self, color: Str, words: Str, x: F64, y: F64, size: Int) {
  @context.fill_style = color
  @context.font = "bold {size}px ui-rounded, 'Trebuchet MS', Arial, sans-serif"
  @context.text_align = :center
  @context.text_baseline = :middle
  @context.fill_text(words, x, y)
}

// Runs `draw` with the origin at this point. `turn` is clockwise, in radians.
pub fn Pen.at(
  self,
  x: F64,
  y: F64,
  draw: fn(),
  turn: F64 = 0.0,
  size: F64 = 1.0,
  opacity: F64 = 1.0,
) {
  @context.save()
  @context.translate(x, y)
  @context.rotate(turn)
  @context.scale(size, size)
  if opacity < 1.0 { @context.global_alpha = opacity }
  draw()
  @context.restore()
}

// This lasts until the end of the `at` that it's in.
pub fn Pen.mirror(self) { @context.scale(-1, 1) }
