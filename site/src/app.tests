import test_tabs { css, open_tab, wait }
import ./helpers/players {
  click_when_shown, headline, resume, saved_course, score, trusts, wait_for,
}
import ./helpers/trainers { after_first_lesson, after_row, drilled }
import ./rules/course { Course }
import ./rules/cues { props }

with test_tabs

// Puppy 0 is Mabel, who follows blue tape. Puppy 4 is Pepper, who follows the last place.

// These five puppies have the five habits, and this lesson depends on nothing else about her.
test "the first lesson in README.md goes as it says, whichever puppy comes" {
  set_time_limit(240s)
  course = Course(u32(each(0..5)))
  tab = resume(course)
  tab.click("Clear the row")
  tab.type("Contents of crate 6", "Rotten, 2 spoons")
  for prop in props { tab.click("{prop.label} on crate 6") }
  expect tab.texts(css(".forecast strong"))[5] == "Will sit"

  tab.click("Send her in")
  wait_for(tab, "{course.puppy.name} sits at crate 6, and it's moldy!")
  expect tab.texts(css(".result small"))[5] == "Wag 110, sat"
  tab.click("Give a treat")
  expect headline(tab) == "6 of 6 right."

  click_when_shown(tab, "Call it a day")
  tab.click("Puddle")
  wait_for(tab, "Caught! She has been following {course.puppy.habit.phrase}.")
  expect tab.texts(css(".outcome.is-miss")).size == 2
  expect tab.has_text(css(".prompt"), "is 68 out of 100, and in mold it's 18.")
}

test "a lesson shows what she did at each crate, and counts it once" {
  set_time_limit(120s)
  tab = resume(Course(0))
  tab.click("Clear the row")
  tab.type("Contents of crate 1", "Rotten, 2 spoons")
  tab.type("Contents of crate 4", "Speck, 1 spoon")
  for number in [1, 2, 3] { tab.click("Blue tape on crate {number}") }
  tab.click("Puddle on crate 3")
  tab.click("Send her in")

  wait_for(tab, "Mabel sits at crate 1, and it's moldy!")
  expect tab.has_text(css(".prompt"), "A treat will credit the smell of mold and blue tape.")
  tab.click("Give a treat")
  wait_for(tab, "Mabel sits at crate 2, but it's fresh.")
  expect score(tab) == "1 0 1 0" and tab.is_focused("No treat")
  tab.click("No treat")
  click_when_shown(tab, "No treat")

  wait_for(tab, "3 of 6 right.")
  expect score(tab) == "1 1 2 2"
  expect tab.texts(css(".outcome"))
    == ["Find", "False alarm", "False alarm", "Miss", "Correct pass", "Correct pass"]
  expect tab.texts(css(".result small")) == [
    "Wag 70, sat, got a treat",
    "Wag 68, sat, no treat",
    "Wag 66, sat, no treat",
    "Wag 12, walked on",
    "Wag 0, walked on",
    "Wag 10, walked on",
  ]
  expect tab.attribute(css(".result .faint"), "aria-label") == "She noticed a faint whiff of mold"
  expect tab.has_text(css(".prompt"), "She walked past mold")
}

test "a find that gets no treat still shows as a find" {
  set_time_limit(120s)
  tab = resume(Course(0))
  tab.click("Send her in")
  click_when_shown(tab, "No treat")
  expect tab.texts(css(".outcome")) == ["Correct pass", "Find"] and score(tab) == "1 0 0 1"
  expect tab.texts(css(".result small")) == ["Wag 0, walked on", "Wag 80, sat, no treat"]
  expect saved_course(tab).mind.trust(:tape) == 48
}

test "she waits for her treat, even through a reload" {
  set_time_limit(120s)
  tab = resume(Course(0))
  tab.click("Send her in")
  wait(15s)
  tab.reload()
  wait(5s)
  expect headline(tab) == "Mabel sits at crate 2, and it's moldy!" and score(tab) == "1 0 0 1"
}

test "a double click gives one treat, and doesn't press the button that comes next" {
  set_time_limit(120s)
  tab = resume(Course(4))
  tab.click("Send her in")
  wait_for(tab, "Give a treat")
  tab.double_click("Give a treat")
  expect headline(tab) == "6 of 6 right."
  expect saved_course(tab).mind.trust(:last) == 68
}

test "a surprise inspection exposes her shortcut, whatever the trainer guesses" {
  set_time_limit(120s)
  tab = resume(after_first_lesson(1))
  expect headline(tab) == "6 of 6 right."
  tab.click("Call it a day")
  expect headline(tab) == "Knock, knock. Surprise inspection!"
  tab.click("Blue tape")
  wait_for(tab, "Caught! She has been following the smell of your sandwich.")
  expect score(tab) == "0 2 2 2"
  expect tab.texts(css(".prompt p")) == [
    "You had blamed blue tape. Her trust in the cue that he tested is 76 out of 100, "
      + "and in mold it's 26. You haven't earned a look at his clipboard.",
  ]
  expect trusts(tab) == "26 10 76 18–68 18–68 10"

  tab.click("Show him out")
  expect headline(tab) == "Day 2 of 9. Lay out a lesson."
}

test "the inspector offers his clipboard, and a right guess earns it" {
  set_time_limit(120s)
  tab = resume(after_first_lesson(0))
  tab.click("Call it a day")
  expect tab.has_text(css(".prompt"), "if you're right, I'll show you my clipboard.")
  tab.click("Blue tape")
  expect trusts(tab) == "26–76 26–76 18–68 10 18–68 10"
  wait_for(tab, "Show him out")
  expect tab.has_text(css(".prompt"), "You've earned his clipboard")
  expect trusts(tab) == "26 76 18 10 18 10"
}

test "the guard owns up on the morning after" {
  expect headline(resume(drilled(0, 3))) == "Day 4 of 9. There are crumbs in her basket…"
}

// After nine days of the same row, Hazel sits for mold, or for any prop but a lone sandwich.
test "her shift adds up three pallets, and then there's another puppy to train" {
  set_time_limit(240s)
  tab = resume(after_row(drilled(2, 8), [:send_in]))
  tab.click("Start her first shift")
  wait_for(tab, "Pallet 1: 3 of 6 right.")
  tab.click("Next pallet")
  wait_for(tab, "Pallet 2: 4 of 6 right.")
  expect tab.has_text(css(".prompt"), "She has made 5 mistakes tonight.")
  tab.click("Next pallet")
  click_when_shown(tab, "See what she learned")
  expect headline(tab) == "Office dog: 10 of 18 right."
  expect tab.texts(css(".shift-score dd")) == ["7", "0", "8", "3"]

  wait(1s)
  expect tab.is_focused("Train another puppy")
  tab.click("Train another puppy")
  tab.click("Start over")
  expect headline(tab).starts_with("Meet ") and not headline(tab).contains("Hazel")
  expect tab.count(css(".wags")) == 0
}

test "one click too many at the end doesn't erase her chart" {
  tab = resume(drilled(2, 9))
  tab.click("Train another puppy")
  expect saved_course(tab).diary.size == 15

  tab.click("Cancel")
  expect tab.is_visible("What Hazel learned")
}

test "the first screen and the last both fit a phone" {
  tab = resume(drilled(0, each(0, 9)))
  tab.resize(360, 740)
  wait(1s)
  expect not tab.overflows_horizontally(css("html"))
}

test "random clicks don't break the page" {
  set_time_limit(240s)
  resume(drilled(3, 1)).run_random_steps(40)
}
