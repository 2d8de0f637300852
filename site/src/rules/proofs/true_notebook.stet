// The notebook is never wrong, and gives away no secret.
part of evidence

// These three say the same as the loops in evidence.stet, but from the latest step back, as a proof
// needs.
spec fn along(start: Notebook, visits: [Visit]) -> Notebook {
  latest = visits.last() else return start
  after_visit(along(start, visits[..visits.size - 1]), latest)
}

spec fn through(puppy: Puppy, entries: [Entry]) -> Notebook {
  latest = entries.last() else return Notebook()
  at_start =
    before_row(through(puppy, entries[..entries.size - 1]), puppy, latest.day, latest.occasion)
  after_verdict(along(at_start, latest.search.visits), latest)
}

pub spec fn as_it_stands(course: Course) -> Notebook {
  notes = through(course.puppy, course.diary)
  match course.phase {
    :planning => before_row(notes, course.puppy, course.day, :lesson)
    :searching(occasion) =>
      along(before_row(notes, course.puppy, course.day, occasion), course.search.visits)
    :reviewing(_) | :knock | :graduated => notes
  }
}

// It's right of every new puppy, and every move keeps it right.
pub fn starts_right(seed: u32) -> ProofOnly<Bool> {
  claim result

  course = Course(seed)
  notes = notebook_of(course)
  proof_only(notes.allows(course.mind))
}

pub fn stays_right(edit course: Course, move: Move) {
  proved require as_it_stands(course).allows(course.mind)
  claim as_it_stands(course).allows(course.mind)

  spec earlier = course
  course.play(move)
  prove if earlier.phase is :searching(_) { as_it_stands(course).allows(course.mind) } by {
    spec occasion = earlier.occasion() else :lesson
    spec start =
      before_row(through(earlier.puppy, earlier.diary), earlier.puppy, earlier.day, occasion)
    spec was = earlier.search.visits
    spec now = course.search.visits
    prove along(start, was).allows(earlier.mind)
    prove if move is :answer(_) and earlier.is_begging() {
      identical(now[..now.size - 1], was[..was.size - 1])
    }

    prove along(start, now).allows(course.mind)
    prove course.phase == :searching(occasion) or course.phase == :reviewing(occasion)
  }
}

// The trainer sees a row's visits. Of her mind, the inspector tells only the tested cue's trust and
// whether the guess was right, unless it was.
spec fn rows_look_alike(one: Entry, other: Entry) -> Bool {
  one.day == other.day
    and one.occasion == other.occasion
    and one.search.visits == other.search.visits
    and if one.occasion is :inspection(suspect, _) {
      one.mind.trust(suspect) == other.mind.trust(suspect)
        and one.was_guessed() == other.was_guessed()
        and if one.was_guessed() { one.mind == other.mind }
    }
}

spec fn diaries_look_alike(one: [Entry], other: [Entry]) -> Bool {
  one.size == other.size
    and every index in 0..one.size { rows_look_alike(one[index], other[index]) }
}

// The two dogs' minds, habits, seeds and inspection days can differ, and so can the guard's props.
pub spec fn look_alike(one: Course, other: Course) -> Bool {
  one.day == other.day
    and (one.phase == other.phase
      or (one.phase is :searching(:inspection(_, _))
        and other.phase is :searching(:inspection(_, _))))
    and one.search.visits == other.search.visits
    and diaries_look_alike(one.diary, other.diary)
}

pub proof fn notebook_keeps_her_secrets(one: Course, other: Course) {
  require look_alike(one, other)
  claim notebook_of(one) == notebook_of(other)

  same_notes(one.puppy, one.diary, other.puppy, other.diary)
}

proof fn same_notes(puppy: Puppy, entries: [Entry], other_puppy: Puppy, other_entries: [Entry]) {
  require diaries_look_alike(entries, other_entries)
  claim through(puppy, entries) == through(other_puppy, other_entries)

  if entries.size > 0 {
    same_notes(puppy, entries[..entries.size - 1], other_puppy, other_entries[..entries.size - 1])
  }
}
