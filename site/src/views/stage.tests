import test_tabs { wait }
import ../players { color_at, resume }
import ../rules/course { Course }
import ../scene/floor_plan { crate_x }

with test_tabs

test "the tape is drawn on the crates that have it" {
  tab = resume(Course(0))
  wait(1s)
  expect [0, 1, 2, 3, 4, 5].filter(
    place => color_at(tab, crate_x(place) + 30.0, 285.0) == "#2563d9"
  ) == [1, 4]
}
