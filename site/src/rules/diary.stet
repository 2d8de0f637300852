// The record of every row that she has finished.
import json { Json }
import ./cues { Shortcut }
import ./mind { Mind }
import ./search { Search }
import ./tally { Tally }

// Why a row is searched. An inspection has the cue that it tests, and the one that the trainer
// named.
pub type Occasion = lesson | inspection(suspect: Shortcut, guess: Shortcut) | shift(pallet: Int)
pub Occasion is Json

// `mind` is how she thought at the end of the row.
pub data Entry { day: Int, occasion: Occasion, search: Search, mind: Mind }
pub Entry is Json

// If two shortcuts were tied for her favorite, either is a right guess.
pub fn Entry.was_guessed(self) -> Bool {
  @occasion is :inspection(suspect, guess) and @mind.trust(guess) == @mind.trust(suspect)
}

pub fn shift_tally(entries: [Entry]) -> Tally {
  pallets = entries.filter(entry => entry.occasion is :shift(_))
  Tally(pallets.flat_map(entry => entry.search.visits))
}

// The shortcut that the latest inspection tested.
pub fn exposed(entries: [Entry]) -> Shortcut? {
  for entry in reverse entries {
    if entry.occasion is :inspection(suspect, _) { return suspect }
  }

  none
}
