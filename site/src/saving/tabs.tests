import json
import test_tabs { open_tab }
import ../helpers/players { click_when_shown, headline, resume, saved_course, score, wait_for }
import ../helpers/trainers { after, after_first_lesson, drilled }
import ../words/narration

with test_tabs

test "agreeing to part with one puppy doesn't erase another" {
  tab = resume(Course(0))
  tab.click("New puppy")
  tab.store(:local, "course", json.encode(drilled(1, 5)))
  tab.click("Start over")
  expect saved_course(tab).day == 6
}

// A tab that the browser has frozen doesn't hear of other tabs' moves.
test "in a tab that's out of date, any button only brings it up to date" {
  set_time_limit(240s)
  sitting = after(Course(0), [:send_in, :sniff, :sniff])
  (button, shown, newest) = each(
    ("Blue tape on crate 2", Course(0), drilled(0, 2)),
    ("Clear the row", Course(0), drilled(0, 2)),
    ("Send her in", Course(0), after(Course(0), [:clear])),
    ("No treat", sitting, after(sitting, [:answer(:treat), :sniff, :sniff, :sniff])),
    ("Call it a day", after_first_lesson(0), after_first_lesson(1)),
    ("Blue tape", after(after_first_lesson(0), [:go_on]), after(after_first_lesson(1), [:go_on])),
    ("Start over", drilled(0, 9), drilled(1, 5)),
  )
  tab = resume(shown)
  tab.store(:local, "course", json.encode(newest), is_heard: false)
  if button == "Start over" { tab.click("Train another puppy") }
  tab.click(button)
  expect saved_course(tab) == newest
  expect headline(tab) == narration.line(newest).title
  expect tab.is_visible("The game had moved on in another tab. This is where it stands now.")
}

test "a second tab meets the same puppy, even before the first move" {
  first = open_tab("/")
  expect headline(open_tab("/")) == headline(first)
}

test "two tabs that run the same lesson search each crate once" {
  set_time_limit(120s)
  first = resume(Course(0))
  second = open_tab("/")
  second.set_frame_rate(5)
  first.click("Send her in")
  click_when_shown(second, "Give a treat")
  click_when_shown(first, "Give a treat")
  wait_for(second, "6 of 6 right.")
  expect score(first) == "2 0 0 4" and score(second) == "2 0 0 4"
  expect saved_course(first).mind.trust(:mold) == 26
}
