import test_tabs { css }
import ../helpers/mabel { mabel_inspected }
import ../helpers/old_saves { before_notebook_save }
import ../helpers/players { open_with_save, resume }
import ../helpers/trainers { drilled }
import ../rules/course { Course }

with test_tabs

test "the logbook starts empty" {
  expect resume(Course(0)).is_visible("Each row that she searches will be written down here.")
}

test "the logbook has each row's wags and score, with the newest first" {
  tab = resume(drilled(4, 1))
  expect tab.texts(css(".logbook td:first-child"))
    == ["Inspection Day 1, tested last place", "Lesson 1"]
  expect tab.texts(css(".wags b")).join(" ") == "18 0 12 0 0 68 10 0 10 10 0 90"
  expect tab.texts(css(".logbook td:nth-child(n+3)")).join(" ") == "0 2 1 3 1 0 0 5"
}

test "an inspection has its day and the cue that was tested, whatever was guessed" {
  tab = resume(mabel_inspected(each(:tape, :puddle)))
  expect tab.texts(css(".logbook small")) == ["Day 1, tested blue tape"]
}

test "later inspections have their own days and cues" {
  expect resume(drilled(2, 8)).texts(css(".logbook small"))
    == ["Day 8, tested puddle", "Day 4, tested puddle", "Day 1, tested puddle"]
}

// She also sat twice at the inspection, where there are no treats to give.
test "each sit in a lesson is marked with its treat or lack of one, in sight on a phone" {
  tab = open_with_save(before_notebook_save.utf8_lossy(), window: (390, 800))
  marks = [1, 2, 3, 4, 5, 6].map(
    crate => tab.texts(css(".wags > :nth-child({crate}) .reward")).join(", ")
  )
  expect marks == ["No treat", "No treat, Treat", "", "", "Treat", ""]

  card = tab.bounding_box(css(".logbook"))
  expect tab.bounding_boxes(css(".wags > div")).all(box => box.x + box.width <= card.x + card.width)
}
