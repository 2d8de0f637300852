import json
import ../helpers/mabel { mabel_edited, mabel_inspected, mabel_on_day_two }
import ../helpers/notebooks { ranges_in }
import ../helpers/old_saves { before_notebook_save }
import ../helpers/trainers { after, after_first_lesson, after_row, finish_day, random_game }
import ./cues { Cue }

fn wags(course: Course) -> List<Int> { course.search.visits.map(visit => visit.wag) }

test "the notebook knows nothing of how a puppy arrives" (seed: u32) {
  expect ranges_in(Course(seed)) == "10–100 10–100 10–100 10–100 10–100 10–100"
}

test "it's kept up crate by crate, and answer by answer" {
  waiting = after(Course(0), [:send_in, :sniff, :sniff])
  expect ranges_in(waiting) == "10–60 10–60 10–60 10–100 10–100 10–100"
  expect ranges_in(after(waiting, [:answer(:treat)])) == "18–68 18–68 18–68 10–100 10–100 10–100"
  expect ranges_in(after_first_lesson(0)) == "26–76 26–76 18–68 10 18–68 10"
  expect ranges_in(after(after_first_lesson(0), [:go_on])) == "26–76 26–76 18–68 10 18–68 10"
}

test "only a right guess earns the clipboard, and not until the row ends" {
  expect ranges_in(mabel_inspected(:puddle)) == "26 76 18–68 10 18–68 10"
  expect ranges_in(mabel_inspected(:tape)) == "26 76 18 10 18 10"

  var course = after(after_first_lesson(0), [:go_on, :guess(:tape)])
  for _ in 0..5 { course.play(:sniff) }
  expect ranges_in(course) == "26 76 18–68 10 18–68 10"
}

test "a guess that ties with the tested cue earns the clipboard" {
  text = json.encode(after(Course(0), [:clear])).replace("[10,60,10,10,", "[10,60,25,60,")
  inspected = after_row(after_row(json.decode<Course>(text), [:send_in]), [:go_on, :guess(:puddle)])
  expect inspected.phase == :reviewing(:inspection(:tape, :puddle))
  expect ranges_in(inspected) == "10 60 25 60 10 10"
}

test "sits for nothing, the guard and the inspector's cap each leave their mark" {
  var course = after_row(mabel_on_day_two(), [:send_in])
  expect wags(course) == [76, 64, 52, 35, 26, 10] and ranges_in(course) == "26 52 18 10 18–68 10"

  course = after(course, [:go_on, :clear])
  finish_day(edit course)
  expect course.day == 4 and ranges_in(course) == "26 52–100 18–74 10–66 18–100 10"

  course = after_row(after_row(course, [:send_in]), [:go_on, :guess(:puddle)])
  expect course.phase == :reviewing(:inspection(:sandwich, :puddle))
  expect ranges_in(course) == "26 52–74 74 10–66 18–74 10"
}

// On her first pallet, tape gets 60, the sandwich with the puddle 76, and the sticker, last, 76.
test "her wags on the shift narrow it too" {
  var course = after(Course(0), [:clear])
  for _ in 0..8 { finish_day(edit course) }
  course = after_row(course, [:send_in])
  expect ranges_in(course) == "10 60–66 66 10–66 10–66 10"
  expect ranges_in(after_row(course, [:go_on])) == "10 60 66 10 66 10"
}

test "it never goes back over an earlier wag" {
  course =
    after_row(Course(0), [:clear, :pack(0, :rotten), :toggle(0, :tape), :pack(1, :speck), :send_in])
  expect wags(course) == [70, 12, 0, 0, 0, 10]
  expect ranges_in(course) == "18–19 18–68 10–100 10–100 10–100 10"
}

test "in an edited save, a wag that can't fit starts that crate's cues again" {
  expect ranges_in(mabel_edited()) == "26 76 18–68 10 18–68 10"

  var course = after(mabel_edited(), [:send_in, :sniff])
  expect wags(course) == [40] and ranges_in(course) == "26 10–100 18–68 10–100 18–68 10"
  for _ in 2..=9 { finish_day(edit course) }
  expect course.phase == :graduated
}

test "a game that was saved before there was a notebook opens with one" {
  course = json.decode<Course>(before_notebook_save.utf8_lossy())
  expect course == after_row(mabel_on_day_two(), [:send_in])
  expect ranges_in(course) == "26 52 18 10 18–68 10"
}

test "however she's trained, each trust lies in its range" (seed: u32) {
  set_time_limit(120s)
  for course in random_game(seed) {
    notes = notebook_of(course)
    expect Cue.all.all(cue => notes.range(cue).has(course.mind.trust(cue)))
  }
}

// Mabel follows blue tape, and Pickle the sandwich.
test "two dogs with different habits have the same notebook until a wag tells them apart" {
  moves: List<Move> = [:clear, :toggle(0, :tape), :toggle(0, :sandwich), :send_in]
  (mabel, pickle) = (after_row(Course(0), moves), after_row(Course(1), moves))
  expect mabel.mind != pickle.mind and ranges_in(mabel) == ranges_in(pickle)
}
