// The beagle. She faces right, and the origin is on the floor under her middle.
import ./floor_plan { mix }
import ./pen { Pen }

const white = "#fffaf0"
const shaded_white = "#e8dcc8"
const tan = "#cf8438"
const ear_brown = "#8f4f20"
const black = "#2e2624"

// `stride` is the phase of her legs. The other numbers run from 0 to 1, so
// that she can ease from one posture to the next.
pub data Pose {
  sitting: F64 = 0.0,
  lying: F64 = 0.0,
  walking: F64 = 0.0,
  sniffing: F64 = 0.0,
  drooping: F64 = 0.0,
  wagging: F64 = 0.0,
  stride: F64 = 0.0,
}

pub fn draw(pen: Pen, pose: Pose, has_vest: Bool, clock: F64) {
  bounce = 2.5 * pose.walking * (pose.stride * 2.0).sin() + 0.8 * (clock * 2.0).sin()
  shoulder_y = mix(-46.0, -24.0, pose.lying) - 4.0 * pose.sitting + bounce
  lean = -0.72 * pose.sitting
  hip = (20.0 - 48.0 * lean.cos(), shoulder_y - 48.0 * lean.sin())

  pen.oval("#00000022", -2, 0, 54, 6)
  draw_legs(pen, pose, shaded_white, shoulder_y, hip, side: -1.0)
  pen.at(20, shoulder_y, turn: lean, () => draw_body(pen, pose, clock))
  draw_legs(pen, pose, white, shoulder_y, hip, side: 1.0)
  pen.oval(tan, hip.0 + 3.0 * pose.sitting, hip.1 + 2.0 - 2.0 * pose.sitting, 15, 15)
  if has_vest { pen.at(20, shoulder_y, turn: lean, () => draw_vest(pen)) }

  head_x = 37.0 - 9.0 * pose.sitting + pose.sniffing * (4.0 + 2.0 * (clock * 28.0).sin())
  head_y = shoulder_y + mix(-27.0, -9.0, pose.lying) - 5.0 * pose.sitting + 7.0 * pose.drooping
  tilt = 0.45 * pose.drooping + 0.12 * pose.lying - 0.55 * pose.sniffing - 0.15 * pose.sitting
  pen.line(white, 26, "M24 {shoulder_y - 2.0}L{head_x - 3.0} {head_y + 4.0}")
  pen.at(head_x, head_y, turn: tilt, () => draw_head(pen, pose, tilt, clock))
}

fn draw_legs(pen: Pen, pose: Pose, color: Str, shoulder_y: F64, hip: (F64, F64), side: F64 = 1.0) {
  swing = side * pose.walking * 16.0 * pose.stride.sin()
  lift = side * pose.walking * 8.0 * pose.stride.cos()
  front = 24.0 - 4.0 * side + swing + 26.0 * pose.lying
  back = hip.0 - 2.0 - 4.0 * side - swing
  back_paw = 5.0 + 15.0 * max(pose.sitting, pose.lying)
  pen.line(color, 12, "M{22.0 - 3.0 * side} {shoulder_y + 10.0}L{front} {-6.0 - max(lift, 0.0)}h5")
  pen.line(color, 12, "M{hip.0} {hip.1 + 8.0}L{back} {-6.0 + min(lift, 0.0)}h{back_paw}")
}

fn draw_body(pen: Pen, pose: Pose, clock: F64) {
  swish = 0.45 * pose.wagging * (clock * 20.0).sin()
  pen.at(-58, -9, turn: swish - 0.7 * pose.lying - 0.5 * pose.drooping, () => {
    pen.line(black, 8, "M0 0q-11-8-13-23")
    pen.line(white, 8, "M-13-23q-1-6 1-12")
  })

  pen.shape(white, "M-48-17H0a19 19 0 0 1 0 39q-26-1-48-7a16 16 0 0 1 0-32z")
  pen.shape(tan, "M-48-17H2q6 24-10 27-20-4-46 2a16 16 0 0 1 6-29z")
  pen.shape(black, "M-48-18H-6q0 18-18 19-22 0-39-7 3-12 15-12z")
}

fn draw_vest(pen: Pen) {
  pen.shape("#ff7a1a", "M-34-20H-2l-4 42-26-3z")
  pen.line("#fff6a8", 5, "M-30 2H-7")
}

fn draw_head(pen: Pen, pose: Pose, tilt: F64, clock: F64) {
  pen.line("#1f8a7d", 6, "M-18 15q10 10 24 8")
  pen.dot("#f2c230", 4, 28, 4)
  pen.oval(tan, 0, 0, 22, 20)
  if pose.sitting > 0.6 and pose.drooping < 0.3 {
    pen.line("#ee7d8c", 8, "M22 14v{8.0 + 1.5 * (clock * 10.0).sin()}")
  }

  pen.shape(white, "M9-18q9 3 13 13l12 2q7 8 0 16-16 9-32 5-3-12 10-17 6-6-3-19z")
  pen.oval(black, 35, 0, 6, 5)
  pen.dot("#ffffff70", 36, -2, 1.5)
  pen.line(black, 1.5, "M33 11q-12 6-21 {mix(-1.0, 5.0, pose.drooping)}")
  draw_eye(pen, is_shut: pose.lying > 0.7 or (clock * 1.7).sin() > 0.995)

  // Her ear hangs straight down, however she holds her head.
  flap = pose.walking * (0.3 + 0.2 * (pose.stride * 2.0).cos())
  pen.at(-8, -14, turn: flap - 0.8 * tilt, () => {
    pen.shape(ear_brown, "M-7-3q9-5 13 3 5 22 1 35-6 10-17 3-11-14 3-41z")
  })
}

fn draw_eye(pen: Pen, is_shut: Bool = false) {
  if is_shut { return pen.line(black, 2, "M4-6q4 4 8 0") }
  pen.oval(black, 8, -6, 3.8, 4.5)
  pen.dot("#fff", 9.3, -7.6, 1.4)
}

// The basket has two halves, so that she can lie between them.
pub fn draw_basket_back(pen: Pen) {
  pen.oval("#00000026", 0, 6, 80, 9)
  pen.oval("#7d3550", 0, -18, 76, 22)
  pen.oval("#e9b9c2", 0, -12, 66, 15)
}

pub fn draw_basket_front(pen: Pen) {
  pen.shape("#a04865", "M-76-18q76 26 152 0 2 22-14 25-62 9-124 0-16-3-14-25z")
}
