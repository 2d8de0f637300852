// How she'd be graded if her shift began now, as far as the notebook can tell.
import ./course { Course }
import ./cues { Clues, Prop, shortcuts }
import ./evidence { as_it_stands, keeps_her_secrets, look_alike, notebook_of }
import ./mind { Mind, Trust, wag_to_sit }
import ./notebook { Notebook }
import ./rehearsal { work_shift }
import ./shift { Grade, grade_for, mistakes_of }

// The worst and the best grade that the notebook's ranges allow.
pub data Readiness { worst: Grade, best: Grade }

// Grades are listed from the best down.
spec fn Readiness.has(self, grade: Grade) -> Bool { Int(@best) <= Int(grade) <= Int(@worst) }

pub fn Readiness.text(self) -> Text {
  match Int(@worst) - Int(@best) {
    0 => @best.title
    1 => "{@worst.title} or {@best.title}"
    else => "anywhere from {@worst.title} to {@best.title}"
  }
}

pub fn readiness_of(notebook: Notebook) -> Readiness {
  claim never panics
  claim every mind: Mind {
    if notebook.allows(mind) { result.has(grade_for(mistakes_of(mind))) }
  }

  // It's no vaguer than the notebook makes it.
  claim any mind: Mind {
    notebook.allows(mind) and grade_for(mistakes_of(mind)) == result.worst
  }

  claim any mind: Mind {
    notebook.allows(mind) and grade_for(mistakes_of(mind)) == result.best
  }

  Readiness {
    worst: grade_for(mistakes_of(extreme_mind(notebook, :worst))),
    best: grade_for(mistakes_of(extreme_mind(notebook, :best))),
  }
}

type Extreme = worst | best

fn Extreme.prefers(self, one: Mind, other: Mind) -> Bool {
  match self {
    :worst => mistakes_of(one) > mistakes_of(other)
    :best => mistakes_of(one) < mistakes_of(other)
  }
}

// Of all the minds that the notebook allows, one that makes the most mistakes, or the fewest.
fn extreme_mind(notebook: Notebook, extreme: Extreme) -> Mind {
  claim notebook.allows(result)
  claim every mind: Mind {
    if notebook.allows(mind) { not extreme.prefers(mind, result) }
  }

  var found = copy notebook.bottoms
  for sandwich in notebook.bottoms.trust(:sandwich)..=notebook.tops.trust(:sandwich) {
    invariant every mind: Mind {
      if notebook.allows(mind) and mind.trust(:sandwich) < sandwich {
        not extreme.prefers(mind, found)
      }
    }

    minds = minds_to_try(notebook, extreme, sandwich)
    spec earlier = found
    for done, mind in minds {
      invariant notebook.allows(found) and not extreme.prefers(earlier, found)
      invariant every index in 0..done { not extreme.prefers(minds[index], found) }

      if extreme.prefers(mind, found) { found = mind }
    }

    prove every mind: Mind {
      if notebook.allows(mind) and mind.trust(:sandwich) == sandwich {
        not extreme.prefers(mind, found)
      }
    } by {
      makes_no_more_mistakes(mind, minds[stand_in_index(mind)])  // For the worst.
      makes_no_more_mistakes(minds[stand_in_index(mind)], mind)  // For the best.
    }
  }

  found
}

// On her shift, trust in mold only helps, and trust in the last place only misleads. But each prop
// is on one moldy crate as well as on fresh ones, so it can do either. The sandwich and the sticker
// share theirs, which is why every trust in the sandwich is tried.
fn minds_to_try(notebook: Notebook, extreme: Extreme, sandwich: Trust) -> List<Mind> {
  proved require notebook.range(:sandwich).has(sandwich)
  claim every tried in result { notebook.allows(tried) }
  claim result.size == 8
  claim every mind: Mind {
    if notebook.allows(mind) and mind.trust(:sandwich) == sandwich {
      match extreme {
        :worst => is_no_worse(mind, result[stand_in_index(mind)])
        :best => is_no_worse(result[stand_in_index(mind)], mind)
      }
    }
  }

  (mold, last) = match extreme {
    :worst => (notebook.bottoms.trust(:mold), notebook.tops.trust(:last))
    :best => (notebook.tops.trust(:mold), notebook.bottoms.trust(:last))
  }

  speck = Mind { levels: [mold; 6] }.wag(Clues { smell: :faint })
  var minds = List<Mind>()
  for tape in trusts_to_try(notebook, extreme, :tape, speck) {
    for puddle in trusts_to_try(notebook, extreme, :puddle, mold) {
      for sticker in trusts_to_try(notebook, extreme, :sticker, speck + sandwich) {
        minds.push(Mind { levels: [mold, tape, sandwich, puddle, sticker, last] })
      }
    }
  }

  minds
}

// She either misses the prop's moldy crate or finds it. Either way, she does worst with as much
// trust as that leaves room for, and best with as little.
fn trusts_to_try(notebook: Notebook, extreme: Extreme, prop: Prop, rest_of_wag: Int) -> [Trust; 2] {
  (bottom, top) = (notebook.bottoms.trust(prop), notebook.tops.trust(prop))
  enough = wag_to_sit - rest_of_wag
  match extreme {
    :worst => [(enough - 1).clamp(bottom, top), top]
    :best => [bottom, enough.clamp(bottom, top)]
  }
}

// The shift's three moldy crates that have props.
const taped_speck = Clues { smell: :faint, props: [:tape] }
const wet_rot = Clues { smell: :strong, props: [:puddle] }
const stickered_speck = Clues { smell: :faint, props: [:sandwich, :sticker] }

// Which of `minds_to_try` stands in for this mind.
spec fn stand_in_index(mind: Mind) -> Int {
  (if mind.sits(taped_speck) { 4 } else { 0 })
    + (if mind.sits(wet_rot) { 2 } else { 0 })
    + (if mind.sits(stickered_speck) { 1 } else { 0 })
}

// She trusts mold as much and no shortcut more, and still finds all that the other does.
spec fn is_no_worse(one: Mind, other: Mind) -> Bool {
  one.trust(:mold) >= other.trust(:mold)
    and (every cue in shortcuts { one.trust(cue) <= other.trust(cue) })
    and every clues in [taped_speck, wet_rot, stickered_speck] {
      if other.sits(clues) { one.sits(clues) }
    }
}

proof fn makes_no_more_mistakes(one: Mind, other: Mind) {
  claim if is_no_worse(one, other) { mistakes_of(one) <= mistakes_of(other) }
}

// The line is never wrong. `now` is any game whose notebook is right, and `trained` is one whose
// shift is about to begin, with the mind that she has now. This is only here to be proved.
pub fn comes_true(now: Course, take trained: Course) -> ProofOnly<Bool> {
  proved require as_it_stands(now).allows(now.mind)
  proved require trained.phase == :reviewing(:lesson)
    and trained.day == 9
    and trained.mind == now.mind
  claim succeeds and result

  readiness = readiness_of(notebook_of(now))
  grade = work_shift(trained)
  proof_only(readiness.has(grade))
}

pub proof fn gives_nothing_away(one: Course, other: Course) {
  require look_alike(one, other)
  claim readiness_of(notebook_of(one)) == readiness_of(notebook_of(other))

  keeps_her_secrets(one, other)
}
