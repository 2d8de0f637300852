// Fills in the notebook from what the trainer has done, seen and been told. The notebook isn't
// saved, so every save has one, and every tab agrees on it.
part proofs/true_notebook

import ./course { Course, Move }
import ./diary { Entry, Occasion }
import ./notebook { Notebook }
import ./puppy { Puppy }
import ./tally { Visit }

pub fn notebook_of(course: Course) -> Notebook {
  claim never panics
  claim result == as_it_stands(course)

  var notes = Notebook()
  for done, entry in course.diary {
    invariant notes == through(course.puppy, course.diary[..done])

    notes = after_entry(notes, course.puppy, entry)
  }

  // In the other phases, the latest row is already in the diary.
  match course.phase {
    :planning => before_row(notes, course.puppy, course.day, :lesson)
    :searching(occasion) =>
      after_visits(before_row(notes, course.puppy, course.day, occasion), course.search.visits)
    :reviewing(_) | :knock | :graduated => notes
  }
}

fn after_entry(notes: Notebook, puppy: Puppy, entry: Entry) -> Notebook {
  at_start = before_row(notes, puppy, entry.day, entry.occasion)
  after_verdict(after_visits(at_start, entry.search.visits), entry)
}

// The guard owns up on the morning after.
fn before_row(notes: Notebook, puppy: Puppy, day: Int, occasion: Occasion) -> Notebook {
  if occasion == :lesson and puppy.mishap_before(day) is not none {
    notes.after_guard()
  } else {
    notes
  }
}

fn after_visits(start: Notebook, visits: [Visit]) -> Notebook {
  claim result == along(start, visits)

  var notes = copy start
  for visit in visits { notes = after_visit(notes, visit) }

  notes
}

fn after_visit(notes: Notebook, visit: Visit) -> Notebook {
  narrowed = notes.after_wag(visit.clues, visit.wag)
  if visit.reward is some(reward) { narrowed.after_answer(visit.clues, reward) } else { narrowed }
}

fn after_verdict(notes: Notebook, entry: Entry) -> Notebook {
  :inspection(suspect, _) = entry.occasion else return notes
  if entry.was_guessed() {
    Notebook.pinned_to(entry.mind)
  } else {
    notes.after_report(entry.mind.trust(suspect))
  }
}
