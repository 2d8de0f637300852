// Ways of getting her to sit beside mold, for the advice to recommend.
import ./crates { Crate, Place, row_size }
import ./cues { Prop, Shortcut, props }
import ./layout { props_a_lesson, spoons_a_lesson }
import ./mind { Mind }
import ./notebook { Notebook }

// Each is a rotten crate. It has just her shortcut, or else all the props.
pub type Lure = shortcut(Prop) | props_elsewhere

fn Lure.crate(self) -> Crate {
  claim result.contents == :rotten and result.contents.spoons <= spoons_a_lesson
  claim result.props.size <= props_a_lesson

  Crate { contents: :rotten, props: if self is :shortcut(prop) { [prop] } else { props } }
}

fn Lure.place(self) -> Place { 0 }

// What to recommend once an inspection has exposed this shortcut.
pub fn lure_for(notebook: Notebook, exposed: Shortcut) -> Lure {
  // She sits for it, whatever she really trusts.
  claim every mind: Mind {
    if notebook.allows(mind) { mind.sits(result.crate().clues(result.place())) }
  }

  if Prop.of(exposed) is some(prop) { :shortcut(prop) } else { :props_elsewhere }
}
