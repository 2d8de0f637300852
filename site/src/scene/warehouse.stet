// The backdrop.
import ./floor_plan { crate_x, height, width }
import ./pen { Pen }

const wall_bottom = 280.0

pub fn draw(pen: Pen, is_door_open: Bool) {
  draw_wall(pen)
  draw_floor(pen)
  for x in [360.0, 720.0, 1080.0] { pen.at(x, 26, () => draw_window(pen)) }
  for x in [540.0, 900.0] { pen.at(x, 0, () => draw_lamp(pen)) }
  pen.at(88, wall_bottom, () => draw_door(pen, is_door_open))
}

fn draw_wall(pen: Pen) {
  pen.wash((0.0, "#24504f"), (wall_bottom, "#477f74"), "M0 0H{width}V{wall_bottom}H0z")
  for rib in 0..42 { pen.box("#0000000f", F64(rib) * 30.0, 0, 11, wall_bottom) }
  pen.box("#1b3d3e", 0, 0, width, 12)
  pen.box("#2c5852", 0, wall_bottom - 14.0, width, 14)
}

fn draw_floor(pen: Pen) {
  pen.wash((wall_bottom, "#9c917c"), (height, "#c4b79c"), "M0 {wall_bottom}H{width}V{height}H0z")
  pen.box("#f2c230", 0, 428, width, 5)
  for place in 0..6 {
    edge = crate_x(place) - 90.0
    pen.line("#00000012", 2, "M{edge} {wall_bottom + 1.0}l{(edge - width / 2.0) * 0.1} 146")
  }
}

fn draw_window(pen: Pen) {
  pen.wash((60.0, "#fff3c430"), (380.0, "#fff3c400"), "M-80 60H80L170 380H-40z")
  pen.box("#1b3d3e", -86, 0, 172, 68, radius: 5)
  pen.wash((0.0, "#a5dbe6"), (62.0, "#fbf3cf"), "M-80 6H80V62H-80z")
  pen.shape("#ffffffb0", "M-58 36a9 9 0 0 1 12-10 12 12 0 0 1 22 1 7 7 0 0 1 9 9z")
  pen.line("#1b3d3e", 4, "M-27 4V64M27 4V64")
}

fn draw_lamp(pen: Pen) {
  pen.line("#142e2f", 3, "M0 0V40")
  pen.dot("#ffe9a81f", 0, 62, 30)
  pen.dot("#fff3c4", 0, 60, 9)
  pen.shape("#e2a92b", "M-28 60q3-24 28-24t28 24z")
}

fn draw_door(pen: Pen, is_open: Bool) {
  pen.box("#f2c230", -66, -238, 132, 32, radius: 6)
  pen.write("#3b2a17", "TOP BANANA CO.", 0, -221, 13)
  pen.box("#1b3d3e", -58, -194, 116, 194)
  if is_open {
    pen.wash((-186.0, "#b9e4ec"), (0.0, "#fff6d6"), "M-50-186H50V0H-50z")
    pen.wash((0.0, "#fff6d6c0"), (130.0, "#fff6d600"), "M-50 0H50L130 130H-70z")
  } else {
    pen.box("#b8563c", -50, -186, 100, 186)
    pen.box("#9e452f", -36, -80, 72, 62, radius: 3)
    pen.dot("#8a3b28", 0, -138, 27)
    pen.dot("#cfeaf0", 0, -138, 22)
    pen.dot("#f2c230", 38, -94, 5)
  }
}
