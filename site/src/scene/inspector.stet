// The inspector, with his clipboard. The origin is between his feet.
import ./pen { Pen }

const skin = "#c98f68"
const coat = "#4a5578"
const coat_shadow = "#39425f"
const ink = "#2e2624"

pub fn draw(pen: Pen, clock: F64) {
  pen.oval("#00000030", 0, 0, 42, 6)
  pen.line(ink, 14, "M-11-50V-7h-5M11-50V-7h9")
  pen.shape(coat, "M-22-134H22q9 3 10 16l4 74H-36l4-74q1-13 10-16z")
  pen.shape("#fff", "M-11-135H11L0-106z")
  pen.line("#f2c230", 5, "M0-130v16")
  pen.line(coat_shadow, 2, "M0-104V-46")
  pen.at(0, -153, () => draw_head(pen))
  pen.at(24, -98, turn: 0.18, () => draw_clipboard(pen))

  hand = 10.0 + 3.0 * (clock * 9.0).sin()
  pen.line(coat_shadow, 13, "M-27-122l-3 32L{hand - 6.0} -92")
  pen.line("#dc3b3b", 3, "M{hand - 6.0} -106l13 17")
  pen.dot(skin, hand, -94, 6.5)
}

fn draw_head(pen: Pen) {
  pen.oval(skin, 0, 0, 19, 21)
  for x in [-5.0, 11.0] {
    pen.dot(ink, x, -3, 7)
    pen.dot("#eaf6f8", x, -3, 5.5)
    pen.dot(ink, x + 2.0, -2, 2)
  }

  pen.shape("#ece7df", "M3 5q13 0 14 11-10 0-14-5-4 5-14 5 1-11 14-11z")
  pen.shape(ink, "M-19-14q0-24 19-24t19 24z")
  pen.line(ink, 5, "M-26-14H27")
}

fn draw_clipboard(pen: Pen) {
  pen.box("#8a5a2b", -18, -24, 36, 48, radius: 3)
  pen.box("#fff", -14, -19, 28, 39)
  pen.box("#8f9aa0", -7, -27, 14, 9, radius: 2)
  pen.line("#9aa3b5", 1.5, "M-9-10H9M-9-3H9M-9 4H4")
  pen.dot(skin, 18, 10, 6)
}
