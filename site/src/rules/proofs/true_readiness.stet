// The line about her shift is never wrong, and gives away no secret.
part of readiness

// Grades are listed from the best down.
spec fn Readiness.has(self, grade: Grade) -> Bool { Int(@best) <= Int(grade) <= Int(@worst) }

// The shift's three moldy crates that have props.
const taped_speck = Clues { smell: :faint, props: [:tape] }
const wet_rot = Clues { smell: :strong, props: [:puddle] }
const stickered_speck = Clues { smell: :faint, props: [:sandwich, :sticker] }

// Which of `minds_to_try` stands in for this mind.
spec fn stand_in_index(mind: Mind) -> Int {
  (if mind.sits(taped_speck) { 4 } else { 0 })
    + (if mind.sits(wet_rot) { 2 } else { 0 })
    + (if mind.sits(stickered_speck) { 1 } else { 0 })
}

// She trusts mold as much and no shortcut more, and still finds all that the other does.
spec fn is_no_worse(one: Mind, other: Mind) -> Bool {
  one.trust(:mold) >= other.trust(:mold)
    and (every cue in shortcuts { one.trust(cue) <= other.trust(cue) })
    and every clues in [taped_speck, wet_rot, stickered_speck] {
      if other.sits(clues) { one.sits(clues) }
    }
}

proof fn makes_no_more_mistakes(one: Mind, other: Mind) {
  claim if is_no_worse(one, other) { mistakes_of(one) <= mistakes_of(other) }
}

// The line is never wrong. `now` is any game whose notebook is right, and `trained` is one whose
// shift is about to begin, with the mind that she has now.
pub fn readiness_allows_her_grade(now: Course, take trained: Course) -> ProofOnly<Bool> {
  proved require as_it_stands(now).allows(now.mind)
  proved require trained.phase == :reviewing(:lesson)
    and trained.day == 9
    and trained.mind == now.mind
  claim succeeds and result

  readiness = readiness_of(notebook_of(now))
  grade = work_shift(trained)
  proof_only(readiness.has(grade))
}

pub proof fn readiness_keeps_her_secrets(one: Course, other: Course) {
  require look_alike(one, other)
  claim readiness_of(notebook_of(one)) == readiness_of(notebook_of(other))

  notebook_keeps_her_secrets(one, other)
}
