import test_tabs { css, wait }
import ../helpers/players { headline, resume, saved_course }
import ../helpers/trainers { drilled }
import ../rules/course { Course }

with test_tabs

test "the calendar marks the day, and then the shift" {
  (days, today) = each((2, "3"), (9, "Shift"))
  tab = resume(drilled(0, days))
  expect tab.texts(css(".calendar [aria-current=true]")) == [today]
  expect tab.count(css(".calendar .past")) == days
}

test "the help opens and closes" {
  tab = resume(Course(0))
  tab.click("How she thinks")
  expect tab.has_text(css("dialog"), "A treat credits every cue on the crate, by 8.")
  expect tab.has_text(css("dialog"), "keeps the range that each trust lies in, from 10–100")
  expect tab.has_text(css("dialog"), "To measure a cue, put it alone on a crate.")
  expect tab.has_text(css("dialog"), "“If her shift were now” grades her, as she is now")
  tab.click("Got it")
  expect not tab.is_visible("Got it")
}

test "on a phone, the help opens at its top" {
  tab = resume(Course(0), window: (390, 750))
  tab.click("How she thinks")
  wait(1s)
  expect tab.bounding_box(css("dialog h2")).y >= tab.bounding_box(css("dialog")).y
}

test "she gets there sooner when she's hurried" {
  tab = resume(Course(0))
  is_hurried = each(false, true)
  if is_hurried { tab.click("Hurry her up") }
  tab.click("Send her in")
  wait(2s)
  expect tab.is_visible("Give a treat") == is_hurried
}

test "starting over asks first, and stops a search that's under way" {
  set_time_limit(120s)
  tab = resume(Course(4))
  tab.click("Send her in")
  tab.click("New puppy")
  tab.click("Cancel")
  expect headline(tab) == "Pepper is on the case…"

  tab.click("New puppy")
  tab.click("Start over")
  wait(3s)
  expect headline(tab).starts_with("Meet ") and saved_course(tab).search.visits.is_empty()
}

test "no new puppy has the name or the habit of the one before her" {
  set_time_limit(240s)
  tab = resume(Course(0))
  for _ in 0..20 {
    parting = saved_course(tab).puppy
    tab.click("New puppy")
    tab.click("Start over")
    puppy = saved_course(tab).puppy
    expect puppy.name != parting.name and puppy.habit != parting.habit
    expect headline(tab).starts_with("Meet {puppy.name}.")
    wait(1s)
  }
}

test "hurrying and muting are remembered, through a reload and a new puppy" {
  set_time_limit(120s)
  tab = resume(Course(0))
  buttons = ["Hurry her up", "Mute"]
  expect buttons.all(button => tab.attribute(button, "aria-pressed") == "false")
  for button in buttons { tab.click(button) }
  tab.reload()
  expect buttons.all(button => tab.attribute(button, "aria-pressed") == "true")

  tab.click("New puppy")
  tab.click("Start over")
  expect saved_course(tab).puppy.name != "Mabel"
  expect buttons.all(button => tab.attribute(button, "aria-pressed") == "true")
}
