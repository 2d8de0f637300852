// Crates, and what can be noticed of them from outside.
import json { Json }
import ./cues { Clues, Prop, Smell }
import ./mind { Mind }

pub const row_size = 6

pub type Place = Int where 0 <= it < row_size
pub type Row = [Crate; row_size]

// `spoons` is how much of a lesson's mold it takes to pack the crate.
pub table Contents | label: Str | is_moldy: Bool | smell: Smell | spoons: Int {
  fresh            | "Fresh"    | false          | :absent      | 0
  speck            | "Speck"    | true           | :faint       | 1
  rotten           | "Rotten"   | true           | :strong      | 2
  sealed           | "Sealed"   | true           | :absent      | 1
}

pub Contents is Json

pub data Crate { contents: Contents = :fresh, props: List<Prop> = [] }
pub Crate is Json

// This is the only way that anything about a crate reaches her.
pub fn Crate.clues(self, place: Place) -> Clues {
  claim result.props == @props and result.is_last == (place == 5)
  claim result.has(:mold) == (@contents is :speck | :rotten)
  claim (result.smell == :faint) == (@contents == :speck)
  claim result.has(:last) == (place == 5)
  claim every prop: Prop { result.has(prop) == @props.has(prop) }

  Clues { smell: @contents.smell, props: @props, is_last: place == row_size - 1 }
}

// If she could read the answer, she could tell sealed mold from fresh fruit.
pub proof fn never_reads_the_answer(mind: Mind, props: List<Prop>, place: Place) {
  claim mind.sits(Crate { contents: :sealed, props }.clues(place))
    == mind.sits(Crate { contents: :fresh, props }.clues(place))
}

// There's a way of trusting the cues that gets every open crate right, however it's dressed up.
pub proof fn a_good_nose_is_never_fooled(crate: Crate, place: Place) {
  require crate.contents != :sealed
  claim Mind { levels: [90, 10, 10, 10, 10, 10] }.sits(crate.clues(place))
    == crate.contents.is_moldy
}
