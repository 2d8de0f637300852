import json
import test_tabs
import ./players { resume, saved_course }
import ./rules/trainers { drilled }

with test_tabs

test "agreeing to part with one puppy doesn't erase another" {
  tab = resume(Course(0))
  tab.click("New puppy")
  tab.store(:local, "course", json.encode(drilled(1, 5)))
  tab.click("Start over")
  expect saved_course(tab).day == 6
}
