// What the notebook says that she'll do along a row.
import ./course { Course }
import ./crates { Place, Row, row_size }
import ./evidence { as_it_stands, keeps_her_secrets, look_alike, notebook_of }
import ./mind { Mind, wag_to_sit }
import ./notebook { Notebook, Range }
import ./search { has_learned }

pub table Outlook | label: Str {
  will_sit        | "Will sit"
  might_sit       | "Might sit"
  will_walk_on    | "Will walk on"
}

pub fn outlook(wag: Range) -> Outlook {
  claim (result == :will_sit) == (wag.low >= 60)
  claim if wag.low <= wag.high { (result == :will_walk_on) == (wag.high < 60) }

  if wag.low >= wag_to_sit {
    :will_sit
  } else if wag.high < wag_to_sit {
    :will_walk_on
  } else {
    :might_sit
  }
}

// The range of her wag at one crate, after all that she may learn at the ones before it.
pub fn wag_at(notebook: Notebook, row: Row, place: Place) -> Range {
  claim never panics
  claim result == supposed_at(notebook, row, place).wag(row[place].clues(place))

  var supposed = copy notebook
  for earlier in 0..place {
    invariant supposed == supposed_at(notebook, row, earlier)

    supposed = past_crate(supposed, row, earlier)
  }

  supposed.wag(row[place].clues(place))
}

// Sealed mold is a find too, so a sit there is supposed to get a treat.
fn past_crate(supposed: Notebook, row: Row, place: Place) -> Notebook {
  clues = row[place].clues(place)
  moved = supposed.after_answer(clues, if row[place].contents.is_moldy { :treat } else { :nothing })
  match outlook(supposed.wag(clues)) {
    :will_sit => moved
    :might_sit => supposed.stretched_over(moved)
    :will_walk_on => supposed
  }
}

// This says the same as the loop in `wag_at`, but from the latest crate back, as a proof needs.
spec fn supposed_at(notebook: Notebook, row: Row, place: Int) -> Notebook {
  if not 0 < place <= row_size { return notebook }
  past_crate(supposed_at(notebook, row, place - 1), row, place - 1)
}

proof fn keeps_up(supposed: Notebook, row: Row, place: Place, earlier: Mind, now: Mind) {
  require supposed.allows(earlier)
  require if earlier.sits(row[place].clues(place)) {
    has_learned(
      now,
      earlier,
      row[place].clues(place),
      if row[place].contents == :fresh { :nothing } else { :treat },
    )
  } else {
    now == earlier
  }

  claim past_crate(supposed, row, place).allows(now)
}

// On any morning when the notebook is right, she's sent in and answered as supposed, and her wag at
// any crate is in its forecast. This is only here to be proved.
pub fn comes_true(take course: Course, place: Place) -> Bool {
  proved require course.phase == :planning and as_it_stands(course).allows(course.mind)
  claim succeeds and result

  spec row = course.layout.row
  notebook = notebook_of(course)
  forecast = wag_at(notebook, course.layout.row, place)
  course.play(:send_in)
  for earlier in 0..place {
    invariant course.phase == :searching(:lesson) and course.search.row == row
    invariant course.search.visits.size == earlier and not course.is_begging()
    invariant supposed_at(notebook, row, earlier).allows(course.mind)

    spec her_mind = course.mind
    course.play(:sniff)
    match course.search.visits[earlier].outcome() {
      :find => course.play(:answer(:treat))
      :false_alarm => course.play(:answer(:nothing))
      :miss | :correct_pass => {}
    }

    proof keeps_up(supposed_at(notebook, row, earlier), row, earlier, her_mind, course.mind)
  }

  course.play(:sniff)
  visit = course.search.visits[place]
  forecast.has(visit.wag) and outlook(forecast) != if visit.sat { :will_walk_on } else { :will_sit }
}

pub proof fn gives_nothing_away(one: Course, other: Course, place: Place) {
  require look_alike(one, other) and one.layout == other.layout
  claim wag_at(notebook_of(one), one.layout.row, place)
    == wag_at(notebook_of(other), other.layout.row, place)

  keeps_her_secrets(one, other)
}
