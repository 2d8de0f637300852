import test_tabs { css }
import ../players { resume }
import ../rules/course { Course }
import ../rules/trainers { drilled }

with test_tabs

test "the logbook starts empty" {
  expect resume(Course(0)).is_visible("Each row that she searches will be written down here.")
}

test "the logbook has each row's wags and score, with the newest first" {
  tab = resume(drilled(4, 1))
  expect tab.texts(css(".logbook td:first-child")) == ["Inspection", "Lesson 1"]
  expect tab.texts(css(".wags b")).join(" ") == "18 0 12 0 0 68 10 0 10 10 0 90"
  expect tab.texts(css(".logbook td:nth-child(n+3)")).join(" ") == "0 2 1 3 1 0 0 5"
}
