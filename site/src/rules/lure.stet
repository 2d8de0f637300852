// Ways of getting her to sit beside mold, for the advice to recommend. They go by the notebook, and
// never by her mind.
import ./crates { Crate, row_size }
import ./cues { Clues, Prop, Shortcut, props, shortcuts }
import ./layout { props_a_lesson, spoons_a_lesson }
import ./mind { Mind, wag_to_sit }
import ./notebook { Notebook }

// Each is a rotten crate. It has just her shortcut, or else all four props, and only `last_crate`
// has the last place. `more_props` and `props_elsewhere` are the same crate, but need different
// words. The first adds to an exposed prop that isn't enough by itself, and the second keeps the
// mold away from the last place, when that's what was exposed.
pub type Lure = shortcut(Prop) | more_props | props_elsewhere | last_crate

fn Lure.crate(self) -> Crate {
  claim result.contents == :rotten and result.contents.spoons <= spoons_a_lesson
  claim result.props.size <= props_a_lesson

  Crate { contents: :rotten, props: if self is :shortcut(prop) { [prop] } else { props } }
}

fn Lure.clues(self) -> Clues {
  @crate().clues(if self == :last_crate { row_size - 1 } else { 0 })
}

fn is_sure(notebook: Notebook, lure: Lure) -> Bool { notebook.wag(lure.clues()).low >= wag_to_sit }

// What to recommend once an inspection has exposed this shortcut.
pub fn lure_for(notebook: Notebook, exposed: Shortcut) -> Lure {
  // She sits for it, whatever she really trusts.
  claim every mind: Mind {
    if notebook.allows(mind) { mind.sits(result.clues()) }
  }

  match Prop.of(exposed) {
    some(prop) if is_sure(notebook, :shortcut(prop)) => :shortcut(prop)
    some(_) if is_sure(notebook, :more_props) => :more_props
    none if is_sure(notebook, :props_elsewhere) => :props_elsewhere
    else => :last_crate
  }
}

// Whether the notebook shows that there's a shortcut to add to this crate that she'd sit for.
pub fn is_one_cue_short(notebook: Notebook, clues: Clues) -> Bool {
  claim every mind: Mind {
    if result and notebook.allows(mind) {
      any cue: Shortcut {
        not clues.has(cue) and mind.wag(clues) + mind.trust(cue) >= 60
      }
    }
  }

  least = notebook.wag(clues).low
  shortcuts.any(cue => not clues.has(cue) and least + notebook.range(cue).low >= wag_to_sit)
}
