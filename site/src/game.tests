import json
import test_tabs { open_blank_tab, open_tab, wait }
import ./players { click_when_shown, headline, resume, saved_course }
import ./rules/trainers { after, after_first_lesson, drilled }
import ./words/narration

with test_tabs

test "agreeing to part with one puppy doesn't erase another" {
  tab = resume(Course(0))
  tab.click("New puppy")
  tab.store(:local, "course", json.encode(drilled(1, 5)))
  tab.click("Start over")
  expect saved_course(tab).day == 6
}

// A tab that the browser has frozen doesn't hear of other tabs' moves.
test "in a tab that's out of date, any button only brings it up to date" {
  set_time_limit(240s)
  sitting = after(Course(0), [:send_in, :sniff, :sniff])
  (button, shown, newest) = each(
    ("Blue tape on crate 2", Course(0), drilled(0, 2)),
    ("Clear the row", Course(0), drilled(0, 2)),
    ("Send her in", Course(0), after(Course(0), [:clear])),
    ("No treat", sitting, after(sitting, [:answer(:treat), :sniff, :sniff, :sniff])),
    ("Call it a day", after_first_lesson(0), after_first_lesson(1)),
    ("Blue tape", after(after_first_lesson(0), [:go_on]), after(after_first_lesson(1), [:go_on])),
    ("Start over", drilled(0, 9), drilled(1, 5)),
  )
  tab = resume(shown)
  tab.store(:local, "course", json.encode(newest), is_heard: false)
  if button == "Start over" { tab.click("Train another puppy") }
  tab.click(button)
  expect saved_course(tab) == newest
  expect headline(tab) == narration.line(newest).title
  expect tab.is_visible("The game had moved on in another tab. This is where it stands now.")
}

test "a second tab meets the same puppy, even before the first move" {
  first = open_tab("/")
  expect headline(open_tab("/")) == headline(first)
}

test "opening the page saves the puppy that it shows, but never over anything else" {
  set_time_limit(120s)
  stored: Text? = each(none, json.encode(drilled(1, 2)), `{"from": "a later version"}`)
  tab = open_blank_tab()
  tab.store(:local, "course", stored)
  tab.visit("/")
  if stored is none {
    expect tab.stored(:local, "course") is not none
    expect headline(tab) == narration.line(saved_course(tab)).title
  } else {
    expect tab.stored(:local, "course") == stored
  }
}

test "a first puppy can be trained and replaced when nothing can be saved" {
  set_time_limit(120s)
  tab = open_blank_tab()
  tab.set_frame_rate(5)
  tab.set_storage_full(true)
  tab.visit("/")
  greeting = headline(tab)
  tab.click("Send her in")
  click_when_shown(tab, "Give a treat")
  tab.click("New puppy")
  tab.click("Start over")
  expect headline(tab).starts_with("Meet ") and headline(tab) != greeting
  expect tab.stored(:local, "course") is none
}

const replaced_save = "Your saved game couldn't be read, so this one has taken its place."

test "a save that goes bad while the page is open isn't replaced without a word" {
  tab = resume(drilled(0, 2))
  tab.store(:local, "course", "oops")
  tab.click("Clear the row")
  expect tab.stored(:local, "course.unread") == "oops" and saved_course(tab).day == 3
  expect tab.is_visible(replaced_save)
}

test "whatever replaces a save that can't be read, the player is told, and it doesn't fade" {
  set_time_limit(240s)
  moves: List<(Course, List<Text>)> = [
    (Course(0), ["Blue tape on crate 2", "Clear the row"]),
    (Course(0), ["Send her in"]),
    (after(Course(0), [:send_in]), []),  // Her next sniff is saved with no click.
    (after(Course(0), [:send_in, :sniff, :sniff]), ["No treat"]),
    (after_first_lesson(0), ["Call it a day"]),
    (after(after_first_lesson(0), [:go_on]), ["Blue tape"]),
    (Course(0), ["New puppy", "Start over"]),
  ]
  (shown, buttons) = moves[each(0..moves.size)]
  tab = resume(shown, window: (390, 800))
  tab.set_frame_rate(2)
  tab.store(:local, "course", "oops", is_heard: each(true, false))
  expect headline(tab) == narration.line(shown).title and not tab.screen().contains("a new puppy")

  for button in buttons { tab.click(button) }
  wait(12s)
  expect tab.stored(:local, "course.unread") == "oops"
  expect tab.is_visible(replaced_save)
}
