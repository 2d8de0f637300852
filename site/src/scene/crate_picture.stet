// A crate of bananas. The origin is the middle of its bottom edge.
import ../rules/crates { Contents, Crate }
import ./emblems
import ./pen { Pen }

// `openness` runs from 0, with the lid on, to 1, when the lid has gone.
pub fn draw(pen: Pen, crate: Crate, number: Int, openness: F64, clock: F64) {
  pen.oval("#00000026", 0, 0, 74, 9)
  if crate.props.has(:puddle) { draw_puddle(pen) }
  if openness > 0.0 {
    pen.at(
      0,
      -42.0 - 36.0 * openness,
      opacity: openness,
      () => draw_fruit(pen, crate.contents, clock),
    )
  }

  draw_slats(pen)
  if openness < 1.0 { draw_lid(pen, openness) }
  if crate.props.has(:tape) { draw_tape(pen) }
  if crate.props.has(:sticker) { emblems.draw(pen, :sticker, 36, -17, size: 1.1) }
  if crate.props.has(:sandwich) { emblems.draw(pen, :sandwich, 48, -94, size: 1.45) }
  pen.write("#6f4720", "{number}", 0, -66, 17)
}

fn draw_slats(pen: Pen) {
  pen.box("#5d3b1b", -60, -76, 120, 76)
  for y in [-78.0, -51.0, -24.0] {
    pen.box("#dba866", -64, y, 128, 24, radius: 2)
    pen.box("#ffffff30", -64, y, 128, 3)
    pen.line("#c48f4d", 1.5, "M-42 {y + 15.0}q12-3 24 0M18 {y + 9.0}q12 3 24 0")
  }

  for x in [-57.0, 57.0] {
    pen.box("#bf8746", x - 7.0, -78, 14, 78, radius: 2)
    for y in [-66.0, -39.0, -12.0] { pen.dot("#6f4720", x, y, 1.6) }
  }
}

fn draw_lid(pen: Pen, openness: F64) {
  pen.at(0, -78.0 - 70.0 * openness, turn: -0.5 * openness, opacity: 1.0 - openness, () => {
    pen.box("#a9722f", -68, -11, 136, 12, radius: 3)
  })
}

fn draw_tape(pen: Pen) {
  pen.shape(emblems.color(:tape), "M-66-46 66-54v17l-132 8zM64-50l13 8-5 3 1 7-9-6z")
  pen.line("#ffffff50", 2, "M-58-42 10-46")
}

fn draw_puddle(pen: Pen) {
  water = emblems.color(:puddle)
  pen.shape(water, "M-70-6q-22 10 4 16 20 2 32 10 26 8 52 2 14-4 40-4 34-6 14-24z")
  pen.oval(water, 66, 27, 10, 3.5)
  pen.line("#dcf8fb", 2.5, "M22 11q16 0 30-3")
}

fn draw_fruit(pen: Pen, contents: Contents, clock: F64) {
  (peel, shade) = if contents == :rotten { ("#8b6b34", "#5e4520") } else { ("#ffd83d", "#e0a81c") }
  for (x, y, turn) in [
    (-26.0, -14.0, -0.3), (24.0, -16.0, 0.3), (0.0, -22.0, 0.05), (-24.0, -2.0, 0.1),
    (24.0, -2.0, -0.1),
  ] {
    pen.at(x, y, turn: turn, () => draw_banana(pen, peel, shade))
  }

  match contents {
    :fresh => {}
    :speck => {
      emblems.draw(pen, :mold, -12, -18, size: 0.7)
      draw_whiff(pen, -12, clock)
    }
    :rotten => for (x, y) in [(-36.0, -12.0), (-6.0, -24.0), (22.0, -11.0)] {
      emblems.draw(pen, :mold, x, y, size: 1.1)
      draw_whiff(pen, x, clock + x)
    }
    :sealed => draw_jar(pen)
  }
}

fn draw_banana(pen: Pen, peel: Str, shade: Str) {
  pen.shape(shade, "M-31 10Q-24-13 2-12 24-11 31 10 2-2-31 10z")
  pen.shape(peel, "M-31 9Q-24-13 2-12 24-11 31 9 2-11-31 9z")
  pen.line("#5a4420", 4, "M-31 9l-2 4M31 9v1")
}

fn draw_whiff(pen: Pen, x: F64, clock: F64) {
  sway = 7.0 * (clock * 2.0).cos()
  pen.line("#c4eba0a0", 3, "M{x} -42q{sway} -6 0-12t0-12")
}

fn draw_jar(pen: Pen) {
  pen.box("#e3f6f8d8", -32, -46, 42, 48, radius: 8)
  emblems.draw(pen, :mold, -11, -20)
  pen.box("#8f9aa0", -30, -53, 38, 9, radius: 3)
}
