// Puts the whole picture together.
import ../rules/course { Course }
import ./beagle
import ./ceremony
import ./crate_picture
import ./emblems
import ./floor_plan { basket_x, basket_y, crate_x, crate_y, dog_y, mix }
import ./inspector
import ./motion { Motion }
import ./pen { Pen }
import ./thoughts
import ./warehouse

// `clock` is in seconds, and only moves things that are there for decoration.
pub fn draw(pen: Pen, course: Course, motion: Motion, clock: F64) {
  has_inspector = course.phase == :knock or course.occasion() is some(:inspection(_, _))
  warehouse.draw(pen, has_inspector)
  if has_inspector { pen.at(basket_x, 294, () => inspector.draw(pen, clock)) }
  draw_crates(pen, course, motion, clock)
  draw_end_flag(pen)
  draw_dog(pen, motion, wears_vest(course), clock)
  thoughts.draw(pen, course, motion, clock)
  if course.grade() is some(grade) { ceremony.draw(pen, course.puppy.name, grade, clock) }
}

fn wears_vest(course: Course) -> Bool {
  course.occasion() is some(:shift(_)) or course.grade() is some(:top_dog | :hired)
}

fn draw_crates(pen: Pen, course: Course, motion: Motion, clock: F64) {
  row = if course.phase == :planning { course.layout.row } else { course.search.row }
  for place, crate in row {
    open = openness(course, motion, place)
    pen.at(crate_x(place), crate_y, () => crate_picture.draw(pen, crate, place + 1, open, clock))
  }
}

// A crate that someone else has packed keeps its lid on until she has decided about it.
fn openness(course: Course, motion: Motion, place: Int) -> F64 {
  latest = course.search.visits.size - 1
  if course.occasion() is none | some(:lesson) or place < latest { return 1.0 }
  if place == latest { min(motion.since_news / 0.35, 1.0) } else { 0.0 }
}

fn draw_dog(pen: Pen, motion: Motion, has_vest: Bool, clock: F64) {
  pen.at(basket_x, basket_y, () => beagle.draw_basket_back(pen))
  is_in_basket = motion.x < basket_x + 10.0
  if not is_in_basket {
    pen.at(basket_x, basket_y, () => beagle.draw_basket_front(pen))
  }

  // Her basket is further back than the lane that she works in.
  nearness = min((motion.x - basket_x) / 80.0, 1.0)
  pen.at(motion.x, mix(basket_y, dog_y, nearness), size: mix(0.95, 1.2, nearness), () => {
    if motion.faces_left { pen.mirror() }
    beagle.draw(pen, motion.pose, has_vest, clock)
  })

  if is_in_basket {
    pen.at(basket_x, basket_y, () => beagle.draw_basket_front(pen))
  }
}

fn draw_end_flag(pen: Pen) {
  pen.at(crate_x(5) + 78.0, crate_y + 66.0, () => {
    pen.oval("#5b4a3c", 0, 0, 9, 3)
    pen.line("#5b4a3c", 3, "M0 0V-50")
    pen.shape(emblems.color(:last), "M-1-51-56-37-1-23z")
    pen.write("#fff", "LAST", -18, -36, 10)
  })
}
