// The forecast comes true, and gives away no secret.
part of forecast

// This says the same as the loop in `wag_at`, but from the latest crate back, as a proof needs.
spec fn supposed_at(notebook: Notebook, row: Row, place: Int) -> Notebook {
  if not 0 < place <= row_size { return notebook }
  past_crate(supposed_at(notebook, row, place - 1), row, place - 1)
}

proof fn keeps_up(supposed: Notebook, row: Row, place: Place, earlier: Mind, now: Mind) {
  require supposed.allows(earlier)
  require if earlier.sits(row[place].clues(place)) {
    has_learned(
      now,
      earlier,
      row[place].clues(place),
      if row[place].contents == :fresh { :nothing } else { :treat },
    )
  } else {
    now == earlier
  }

  claim past_crate(supposed, row, place).allows(now)
}

// On any morning when the notebook is right, she's sent in and answered as supposed, and her wag at
// any crate is in its forecast.
pub fn forecast_comes_true(take course: Course, place: Place) -> Bool {
  proved require course.phase == :planning and as_it_stands(course).allows(course.mind)
  claim succeeds and result

  spec row = course.layout.row
  notebook = notebook_of(course)
  forecast = wag_at(notebook, course.layout.row, place)
  course.play(:send_in)
  for earlier in 0..place {
    invariant course.phase == :searching(:lesson) and course.search.row == row
    invariant course.search.visits.size == earlier and not course.is_begging()
    invariant supposed_at(notebook, row, earlier).allows(course.mind)

    spec her_mind = course.mind
    course.play(:sniff)
    match course.search.visits[earlier].outcome() {
      :find => course.play(:answer(:treat))
      :false_alarm => course.play(:answer(:nothing))
      :miss | :correct_pass => {}
    }

    proof keeps_up(supposed_at(notebook, row, earlier), row, earlier, her_mind, course.mind)
  }

  course.play(:sniff)
  visit = course.search.visits[place]
  forecast.has(visit.wag) and outlook(forecast) != if visit.sat { :will_walk_on } else { :will_sit }
}

pub proof fn forecast_keeps_her_secrets(one: Course, other: Course, place: Place) {
  require look_alike(one, other) and one.layout == other.layout
  claim wag_at(notebook_of(one), one.layout.row, place)
    == wag_at(notebook_of(other), other.layout.row, place)

  notebook_keeps_her_secrets(one, other)
}
