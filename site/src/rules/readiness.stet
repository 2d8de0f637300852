// How she'd be graded if her shift began now, as far as the notebook can tell.
part proofs/true_readiness

import ./course { Course }
import ./cues { Clues, Prop, shortcuts }
import ./evidence { as_it_stands, look_alike, notebook_keeps_her_secrets, notebook_of }
import ./mind { Mind, Trust, wag_to_sit }
import ./notebook { Notebook }
import ./proofs/rehearsal { work_shift }
import ./shift { Grade, grade_for, mistakes_of }

// The worst and the best grade that the notebook's ranges allow.
pub data Readiness { worst: Grade, best: Grade }

pub fn Readiness.text(self) -> Text {
  match Int(@worst) - Int(@best) {
    0 => @best.title
    1 => "{@worst.title} or {@best.title}"
    else => "anywhere from {@worst.title} to {@best.title}"
  }
}

pub fn readiness_of(notebook: Notebook) -> Readiness {
  claim never panics
  claim every mind: Mind {
    if notebook.allows(mind) { result.has(grade_for(mistakes_of(mind))) }
  }

  // It's no vaguer than the notebook makes it.
  claim any mind: Mind {
    notebook.allows(mind) and grade_for(mistakes_of(mind)) == result.worst
  }

  claim any mind: Mind {
    notebook.allows(mind) and grade_for(mistakes_of(mind)) == result.best
  }

  Readiness {
    worst: grade_for(mistakes_of(extreme_mind(notebook, :worst))),
    best: grade_for(mistakes_of(extreme_mind(notebook, :best))),
  }
}

type Extreme = worst | best

fn Extreme.prefers(self, one: Mind, other: Mind) -> Bool {
  match self {
    :worst => mistakes_of(one) > mistakes_of(other)
    :best => mistakes_of(one) < mistakes_of(other)
  }
}

// Of all the minds that the notebook allows, one that makes the most mistakes, or the fewest.
fn extreme_mind(notebook: Notebook, extreme: Extreme) -> Mind {
  claim notebook.allows(result)
  claim every mind: Mind {
    if notebook.allows(mind) { not extreme.prefers(mind, result) }
  }

  var found = copy notebook.bottoms
  for sandwich in notebook.bottoms.trust(:sandwich)..=notebook.tops.trust(:sandwich) {
    invariant every mind: Mind {
      if notebook.allows(mind) and mind.trust(:sandwich) < sandwich {
        not extreme.prefers(mind, found)
      }
    }

    minds = minds_to_try(notebook, extreme, sandwich)
    spec earlier = found
    for done, mind in minds {
      invariant notebook.allows(found) and not extreme.prefers(earlier, found)
      invariant every index in 0..done { not extreme.prefers(minds[index], found) }

      if extreme.prefers(mind, found) { found = mind }
    }

    prove every mind: Mind {
      if notebook.allows(mind) and mind.trust(:sandwich) == sandwich {
        not extreme.prefers(mind, found)
      }
    } by {
      makes_no_more_mistakes(mind, minds[stand_in_index(mind)])  // For the worst.
      makes_no_more_mistakes(minds[stand_in_index(mind)], mind)  // For the best.
    }
  }

  found
}

// On her shift, trust in mold only helps, and trust in the last place only misleads. But each prop
// is on one moldy crate as well as on fresh ones, so it can do either. The sandwich and the sticker
// share theirs, which is why every trust in the sandwich is tried.
fn minds_to_try(notebook: Notebook, extreme: Extreme, sandwich: Trust) -> List<Mind> {
  proved require notebook.range(:sandwich).has(sandwich)
  claim every tried in result { notebook.allows(tried) }
  claim result.size == 8
  claim every mind: Mind {
    if notebook.allows(mind) and mind.trust(:sandwich) == sandwich {
      match extreme {
        :worst => is_no_worse(mind, result[stand_in_index(mind)])
        :best => is_no_worse(result[stand_in_index(mind)], mind)
      }
    }
  }

  (mold, last) = match extreme {
    :worst => (notebook.bottoms.trust(:mold), notebook.tops.trust(:last))
    :best => (notebook.tops.trust(:mold), notebook.bottoms.trust(:last))
  }

  speck = Mind { levels: [mold; 6] }.wag(Clues { smell: :faint })
  var minds = List<Mind>()
  for tape in trusts_to_try(notebook, extreme, :tape, speck) {
    for puddle in trusts_to_try(notebook, extreme, :puddle, mold) {
      for sticker in trusts_to_try(notebook, extreme, :sticker, speck + sandwich) {
        minds.push(Mind { levels: [mold, tape, sandwich, puddle, sticker, last] })
      }
    }
  }

  minds
}

// She either misses the prop's moldy crate or finds it. Either way, she does worst with as much
// trust as that leaves room for, and best with as little.
fn trusts_to_try(notebook: Notebook, extreme: Extreme, prop: Prop, rest_of_wag: Int) -> [Trust; 2] {
  (bottom, top) = (notebook.bottoms.trust(prop), notebook.tops.trust(prop))
  enough = wag_to_sit - rest_of_wag
  match extreme {
    :worst => [(enough - 1).clamp(bottom, top), top]
    :best => [bottom, enough.clamp(bottom, top)]
  }
}
