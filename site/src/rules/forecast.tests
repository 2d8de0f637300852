import ../helpers/mabel { mabel_edited, mabel_on_day_two }
import ../helpers/trainers { after_first_lesson, after_row, random_game }
import ./course { Course }
import ./crates { Crate, row_size }
import ./evidence { notebook_of }
import ./mind { Mind }

fn forecasts(notebook: Notebook, row: Row) -> List<Text> {
  wags = List.filled_by(row_size, place => wag_at(notebook, row, Place(place)))
  wags.map(wag => "{wag.text()} {outlook(wag).label}")
}

fn of_layout(course: Course) -> List<Text> { forecasts(notebook_of(course), course.layout.row) }

test outlook {
  Range { low: 60, high: 60 } => :will_sit
  Range { low: 59, high: 60 } => :might_sit
  Range { low: 10, high: 59 } => :will_walk_on
}

test "on her first morning, she might sit for any cue" {
  expect of_layout(Course(0)) == [
    "0 Will walk on", "30–300 Might sit", "10–100 Might sit", "0 Will walk on", "30–300 Might sit",
    "10–100 Might sit",
  ]
}

test "the forecast learns along the row" {
  expect of_layout(mabel_on_day_two()) == [
    "76 Will sit", "64 Will sit", "52 Will walk on", "35–85 Might sit", "26–34 Will walk on",
    "10 Will walk on",
  ]
}

test "it goes by the notebook, and not by her edited mind" {
  expect of_layout(mabel_edited())[0] == "86 Will sit"
}

test "a sit at sealed mold is a find, and gets a treat" {
  notebook = Notebook.pinned_to(Mind { levels: [10, 88, 10, 10, 10, 10] })
  expect forecasts(notebook, [Crate { contents: :sealed, props: [:tape] }; 6])[..3]
    == ["88 Will sit", "96 Will sit", "100 Will sit"]
}

test "a false alarm that might happen lowers only the bottoms" {
  expect forecasts(notebook_of(after_first_lesson(0)), [Crate { props: [:tape] }; 6])[..3]
    == ["26–76 Might sit", "14–76 Might sit", "10–76 Might sit"]
}

test "however she has been trained, the forecast comes true if it's answered as supposed" (
  seed: u32,
) {
  set_time_limit(120s)
  for course in random_game(seed) {
    if course.phase != :planning { continue }
    notebook = notebook_of(course)
    for place, visit in after_row(course, [:send_in]).search.visits {
      wag = wag_at(notebook, course.layout.row, Place(place))
      expect wag.has(visit.wag)
      expect outlook(wag) != if visit.sat { :will_walk_on } else { :will_sit }
    }
  }
}
