import test_tabs { css }
import ../players { resume }
import ../rules/trainers { drilled }

with test_tabs

test "the end tells her story, and charts what she trusted each day" {
  tab = resume(drilled(2, 9))
  expect tab.texts(css(".story p")) == [
    "She came to you following a puddle. The guard taught her to sit for a red sticker, and then "
      + "the smell of your sandwich. You named her favorite shortcut at 0 of 3 inspections.",
  ]
  expect tab.texts(css(".bars b")).join(" ") == "100 82 54 100 100 10"

  // The sandwich stays at 10, until the guard takes it to 66 and one false alarm takes it to 54.
  expect tab.attribute(css(".cue-sandwich"), "points")
    == "40,206 110,206 180,206 250,206 285,206 320,206 390,206 460,206 495,94 530,118 600,118 670,118"
}

test "right guesses are counted" {
  expect resume(drilled(0, 9)).has_text(css(".story"), "at 3 of 3 inspections")
}

test "her story isn't told before the end" {
  expect resume(drilled(2, 8)).count(css(".story")) == 0
}
