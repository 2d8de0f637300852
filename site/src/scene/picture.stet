// Puts the whole picture together.
import ../rules/course { Course }
import ./crate_picture
import ./emblems
import ./floor_plan { crate_x, crate_y }
import ./pen { Pen }
import ./warehouse

pub fn draw(pen: Pen, course: Course) {
  warehouse.draw(pen, false)
  draw_end_flag(pen)
  for place, crate in course.layout.row {
    pen.at(crate_x(place), crate_y, () => crate_picture.draw(pen, crate, place + 1, 1.0, 0.0))
  }
}

fn draw_end_flag(pen: Pen) {
  pen.at(crate_x(5) + 78.0, crate_y + 66.0, () => {
    pen.oval("#5b4a3c", 0, 0, 9, 3)
    pen.line("#5b4a3c", 3, "M0 0V-50")
    pen.shape(emblems.color(:last), "M-1-51-56-37-1-23z")
    pen.write("#fff", "LAST", -18, -36, 10)
  })
}
