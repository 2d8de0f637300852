// How she'd be graded if her shift began now, as far as the notebook can tell.
import ./cues { Clues, Prop }
import ./mind { Mind, Trust, wag_to_sit }
import ./notebook { Notebook }
import ./shift { Grade, grade_for, mistakes_of }

// The worst and the best grade that the notebook's ranges allow.
pub data Readiness { worst: Grade, best: Grade }

pub fn Readiness.text(self) -> Text {
  match Int(@worst) - Int(@best) {
    0 => @best.title
    1 => "{@worst.title} or {@best.title}"
    else => "anywhere from {@worst.title} to {@best.title}"
  }
}

pub fn readiness_of(notebook: Notebook) -> Readiness {
  Readiness {
    worst: grade_for(mistakes_of(extreme_mind(notebook, :worst))),
    best: grade_for(mistakes_of(extreme_mind(notebook, :best))),
  }
}

type Extreme = worst | best

fn Extreme.prefers(self, one: Mind, other: Mind) -> Bool {
  match self {
    :worst => mistakes_of(one) > mistakes_of(other)
    :best => mistakes_of(one) < mistakes_of(other)
  }
}

// Of all the minds that the notebook allows, one that makes the most mistakes, or the fewest.
fn extreme_mind(notebook: Notebook, extreme: Extreme) -> Mind {
  var found = copy notebook.bottoms
  for sandwich in notebook.bottoms.trust(:sandwich)..=notebook.tops.trust(:sandwich) {
    for mind in minds_to_try(notebook, extreme, sandwich) {
      if extreme.prefers(mind, found) { found = mind }
    }
  }

  found
}

// On her shift, trust in mold only helps, and trust in the last place only misleads. But each prop
// is on one moldy crate as well as on fresh ones, so it can do either. The sandwich and the sticker
// share theirs, which is why every trust in the sandwich is tried.
fn minds_to_try(notebook: Notebook, extreme: Extreme, sandwich: Trust) -> List<Mind> {
  (mold, last) = match extreme {
    :worst => (notebook.bottoms.trust(:mold), notebook.tops.trust(:last))
    :best => (notebook.tops.trust(:mold), notebook.bottoms.trust(:last))
  }

  speck = Mind { levels: [mold; 6] }.wag(Clues { smell: :faint })
  var minds = List<Mind>()
  for tape in trusts_to_try(notebook, extreme, :tape, speck) {
    for puddle in trusts_to_try(notebook, extreme, :puddle, mold) {
      for sticker in trusts_to_try(notebook, extreme, :sticker, speck + sandwich) {
        minds.push(Mind { levels: [mold, tape, sandwich, puddle, sticker, last] })
      }
    }
  }

  minds
}

// She either misses the prop's moldy crate or finds it. Either way, she does worst with as much
// trust as that leaves room for, and best with as little.
fn trusts_to_try(notebook: Notebook, extreme: Extreme, prop: Prop, rest_of_wag: Int) -> [Trust; 2] {
  (bottom, top) = (notebook.bottoms.trust(prop), notebook.tops.trust(prop))
  enough = wag_to_sit - rest_of_wag
  match extreme {
    :worst => [(enough - 1).clamp(bottom, top), top]
    :best => [bottom, enough.clamp(bottom, top)]
  }
}
