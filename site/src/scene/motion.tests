// Runs the course for this long, as the page does.
fn watch(edit course: Course, edit motion: Motion, seconds: Int, frames_a_second: Int = 60) {
  for _ in 0..seconds * frames_a_second {
    motion.advance(course, 1.0 / F64(frames_a_second))
    if motion.has_made_up_her_mind() { course.play(:sniff) }
  }
}

test "she naps until she's sent in" {
  var course = Course(0), motion = Motion()
  watch(edit course, edit motion, 5)
  expect motion.x == basket_x and course == Course(0)
}

test "at any frame rate, she stops and sits beside the crate that she picks" {
  var course = Course(0), motion = Motion()
  course.play(:send_in)
  watch(edit course, edit motion, 20, frames_a_second: each(4, 60, 144))
  expect course.search.visits.size == 2
  expect motion.x == 352.0 and motion.pose.sitting > 0.99 and not motion.faces_left
}

test "after a reload, she runs back to where she was sitting" {
  var course = Course(4), motion = Motion()
  course.play(:send_in)
  for _ in 0..6 { course.play(:sniff) }
  watch(edit course, edit motion, 5)
  expect motion.x == 1072.0 and motion.errand(course) == :react(5)
}
