// Who has the focus when she sits or finishes a row.
import json
import test_tabs { BrowserTab, role, wait }
import ./helpers/players { click_when_shown, headline, resume, saved_course, wait_for }
import ./helpers/steps { Step, focused, tab_to, take_step }
import ./helpers/trainers { after, after_first_lesson, after_row, drilled }
import ./rules/course { Course, Move }

with test_tabs

// Puppy 0 is Mabel, who sits at crates 2 and 5 of her first row.

fn is_on(tab: BrowserTab, setting: Str) -> Bool {
  tab.attribute(role(:button, setting), "aria-pressed") == "true"
}

test "an Enter that's meant for Mute doesn't give her a treat" {
  set_time_limit(120s)
  tab = resume(Course(0))
  tab.click("Send her in")
  tab_to(tab, "Mute")
  wait_for(tab, "Mabel sits at crate 2, and it's moldy!")
  tab.press("enter")
  expect saved_course(tab).mind.trust(:tape) == 60
  expect is_on(tab, "Mute") and saved_course(tab).is_begging()
}

test "after a click on Mute, Enter still gives her a treat" {
  set_time_limit(120s)
  tab = resume(Course(0))
  tab.click("Send her in")
  tab.click("Mute")
  wait_for(tab, "Give a treat")
  expect tab.is_focused("Give a treat")
  tab.press("enter")
  expect saved_course(tab).mind.levels == [18, 68, 18, 10, 10, 10] and is_on(tab, "Mute")
}

test "an Enter that's meant for Hurry doesn't end the day" {
  set_time_limit(120s)
  tab = resume(Course(0))
  tab.click("Send her in")
  for _ in 0..2 { click_when_shown(tab, "Give a treat") }
  tab_to(tab, "Hurry her up")
  wait_for(tab, "Call it a day")
  tab.press("enter")
  expect is_on(tab, "Hurry her up") and tab.is_visible("Call it a day")
}

test "a lesson can be played with Enter alone, once Tab has gone to its button" {
  set_time_limit(120s)
  tab = resume(Course(0))
  for _ in 0..2 { tab.press("tab") }
  for button in ["Send her in", "Give a treat", "Give a treat", "Call it a day"] {
    wait_for(tab, button)
    tab.press("enter")
  }

  expect headline(tab) == "Knock, knock. Surprise inspection!"
  expect saved_course(tab).mind.trust(:tape) == 76
}

// Games in which she's about to sit or to finish a row, each with the main button that comes next.
fn searches() -> List<(Course, Text)> {
  five_sniffs = List.filled(5, Move.sniff)
  last_lesson = after_row(drilled(0, 8), [:send_in])
  [
    (after(Course(0), [:send_in]), "Give a treat"),
    (after(Course(0), [:clear, :toggle(1, :tape), :send_in]), "No treat"),
    (after(after(Course(0), [:clear, :send_in]), five_sniffs), "Call it a day"),
    (after(after(after_first_lesson(0), [:go_on, :guess(:tape)]), five_sniffs), "Show him out"),
    (after(after(last_lesson, [:go_on]), five_sniffs), "Next pallet"),
  ]
}

// These are all that Tab reaches while she searches.
const controls: List<Text> = ["New puppy", "Mute", "Hurry her up", "How she thinks", "Logbook"]

test "nothing that she does takes the focus from a control that the keyboard reached" {
  set_time_limit(240s)
  (course, main_button) = searches()[each(0..5)]
  control = controls[each(0..controls.size)]
  tab = resume(course, window: (390, 800))
  tab_to(tab, control)
  expect not tab.is_visible(main_button)

  wait_for(tab, main_button)
  wait(400ms)
  expect focused(tab) == control
  tab_to(tab, main_button)
}

// What the player does while she walks, and what has the focus once she has sat.
const routes: List<(List<Step>, Text)> = [
  ([], "Give a treat"),
  ([:click("Hurry her up")], "Give a treat"),
  ([:tap("Hurry her up")], "Give a treat"),
  ([:tap("Mute")], "Give a treat"),
  ([:click("Mute"), :press("enter")], "Give a treat"),
  ([:tab_to("Mute"), :click("Mute")], "Give a treat"),
  ([:tab_to("Hurry her up"), :tap("Mute")], "Give a treat"),
  ([:tab_to("Mute"), :click_title], "Give a treat"),
  ([:click("How she thinks"), :press("escape")], "Give a treat"),
  ([:click("New puppy"), :click("Cancel")], "Give a treat"),
  ([:tab_to("Mute"), :press("enter")], "Mute"),
  ([:tab_to("Mute"), :press("space")], "Mute"),
  ([:tab_to("Mute"), :swipe], "Mute"),
  ([:click("Mute"), :press("tab")], "New puppy"),
  ([:click("Mute"), :press("tab"), :press("shift+tab")], "Mute"),
  // This one leaves the page for the browser's own controls, and comes back.
  (
    [:click("How she thinks"), :press("escape"), :press("shift+tab"), :press("tab")],
    "How she thinks",
  ),
  ([:tab_to("How she thinks"), :press("enter"), :press("escape")], "How she thinks"),
  ([:tab_to("New puppy"), :press("enter"), :click("Cancel")], "New puppy"),
  ([:tab_to("How she thinks"), :press("enter")], "Got it"),
]

test "the main button takes the focus unless it was the keyboard that put it on another control" {
  set_time_limit(240s)
  (steps, expected) = routes[each(0..routes.size)]
  tab = resume(Course(0), window: (390, 800))
  tab.press_in("Send her in", "enter")
  for step in steps { take_step(tab, step) }
  expect not saved_course(tab).is_begging()

  wait(5s)
  expect saved_course(tab).is_begging() and focused(tab) == expected
}

test "a main button that left the focus alone doesn't take it later" {
  set_time_limit(120s)
  tab = resume(after(Course(0), [:send_in]))
  tab_to(tab, "New puppy")
  wait_for(tab, "Give a treat")
  tab.press("tab")
  expect focused(tab) == "No treat"
  tab.click("Mute")
  expect focused(tab) == "Mute"
}

test "a tab that catches up from one sit to another treats it as any other sit" {
  set_time_limit(120s)
  at_find = after(Course(0), [:pack(4, :fresh), :send_in, :sniff, :sniff])
  at_false_alarm = after(at_find, [:answer(:treat), :sniff, :sniff, :sniff])
  (step, expected) = each((Step.tab_to("Mute"), "Mute"), (Step.click("Mute"), "No treat"))
  tab = resume(at_find)
  take_step(tab, step)
  tab.store(:local, "course", json.encode(at_false_alarm))
  expect headline(tab) == "Mabel sits at crate 5, but it's fresh." and focused(tab) == expected
}
