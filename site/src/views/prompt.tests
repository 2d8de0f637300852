// The prompt's own keys: a morning's heading takes the focus, and a held key counts once.
import json
import test_tabs { becomes_true, css, wait }
import ../helpers/mabel { mabel_inspected }
import ../helpers/players { headline, open_with_save, resume, saved_course, wait_for }
import ../helpers/steps { Step, focused, tab_to, take_step }
import ../helpers/trainers { after, after_first_lesson, after_row, drilled }

with test_tabs

test "Enter presses the main button, but only once if it's held" {
  tab = resume(Course(0))
  tab.focus("Send her in")
  tab.key_down("enter")
  wait_for(tab, "Give a treat")
  tab.key_repeat("enter")
  expect tab.is_focused("Give a treat")
}

test "a new puppy's heading takes the focus, even from the keyboard" {
  set_time_limit(120s)
  tab = resume(after_first_lesson(0))
  tab_to(tab, "New puppy")
  tab.press("enter")
  tab_to(tab, "Start over")
  tab.press("enter")
  wait(1s)
  expect focused(tab) == headline(tab) and headline(tab).starts_with("Meet ")
}

// The end of the first day's inspection, and of the second day's lesson.
fn evening(day: Int) -> Course {
  if day == 1 { mabel_inspected(:tape) } else { after_row(drilled(0, 1), [:send_in]) }
}

test "a second press at the end of a day doesn't spend the next day's lesson" {
  set_time_limit(120s)
  (day, key) = (each(1, 2), each("enter", "space"))
  tab = resume(evening(day))
  tab.press(key)
  wait(100ms)
  tab.press(key)
  expect saved_course(tab) == after(evening(day), [:go_on])
  expect headline(tab) == "Day {day + 1} of 9. Lay out a lesson."

  for _ in 0..2 { tab.press("tab") }
  expect focused(tab) == "Send her in"
  tab.press("enter")
  expect saved_course(tab).phase == :searching(:lesson)
}

test "in the morning Space scrolls, and neither it nor Enter sends her in, even after a reload" {
  set_time_limit(120s)
  tab = resume(evening(2))
  tab.click("Call it a day")
  morning = saved_course(tab)
  tab.press("space")
  expect saved_course(tab) == morning
  expect becomes_true(2s, () => tab.bounding_box(css("h1")).y < 0.0)

  tab.reload()
  for key in ["enter", "space"] { tab.press(key) }
  expect saved_course(tab) == morning
}

// Each way that a morning can come: what's saved as the page opens, and what happens next.
fn ways_to_a_morning() -> List<(Text?, List<Step>)> {
  (morning, ending) = (json.encode(drilled(0, 1)), json.encode(drilled(0, 9)))
  (next_morning, other_puppy) = (json.encode(drilled(0, 2)), json.encode(drilled(1, 1)))
  adopt_by_keys: List<Step> = [:press("enter"), :tab_to("Start over"), :press("enter")]
  [
    (none, []),
    ("oops", []),
    (morning, []),
    (morning, [:focus("Send her in"), :reload]),
    (json.encode(evening(1)), [:press("enter")]),
    (json.encode(evening(1)), [:click("Show him out")]),
    (json.encode(evening(2)), [:press("space")]),
    (json.encode(evening(2)), [:tap("Call it a day")]),
    (morning, [:click("New puppy"), :click("Start over")]),
    (morning, [Step.focus("New puppy")] + adopt_by_keys),
    ("oops", [Step.focus("New puppy")] + adopt_by_keys),
    (json.encode(evening(2)), [Step.tab_to("New puppy")] + adopt_by_keys),
    (ending, adopt_by_keys),
    (json.encode(evening(2)), [:other_tab_saves(next_morning)]),
    (morning, [:focus("Send her in"), :other_tab_saves(next_morning)]),
    (morning, [:focus("Clear the row"), :other_tab_saves(other_puppy)]),
    (morning, [:focus("Blue tape on crate 2"), :other_tab_saves(next_morning)]),
    (morning, [:focus("Contents of crate 2"), :other_tab_saves(next_morning)]),
    (morning, [:focus("Send her in"), :other_tab_saves(none)]),
    (morning, [:focus("Send her in"), :other_tab_saves_unheard(next_morning), :press("enter")]),
  ]
}

test "however a morning comes, it's read out, and keys only scroll until Tab goes to a control" {
  set_time_limit(240s)
  ways = ways_to_a_morning()
  (save, steps) = ways[each(0..ways.size)]
  tab = open_with_save(save)
  for step in steps { take_step(tab, step) }
  expect tab.is_visible("Send her in")

  (stored, screen) = (tab.stored(:local, "course"), tab.texts(css(".warehouse")))
  for key in ["enter", "enter", "space"] { tab.press(key) }
  expect tab.stored(:local, "course") == stored and tab.texts(css(".warehouse")) == screen
  expect becomes_true(2s, () => tab.bounding_box(css("h1")).y < 0.0)
  expect tab.texts(css("[role=status] :focus")) == [headline(tab)]

  for _ in 0..2 { tab.press("tab") }
  expect focused(tab) == "Send her in"
  tab.press("enter")
  expect saved_course(tab).phase == :searching(:lesson)
}
