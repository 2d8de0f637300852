// The record of every row that she has finished. The page calls it the logbook, but saved games
// call it the diary, so the rules do too.
import json { Json }
import ./cues { Cue, Shortcut }
import ./inspection
import ./mind { Mind }
import ./search { Search }
import ./tally { Tally }

// Why a row is searched. An inspection has the cue that it tests, and the one that the trainer
// named.
pub type Occasion = lesson | inspection(suspect: Shortcut, guess: Shortcut) | shift(pallet: Int)
pub Occasion is Json

// `mind` is how she thought at the end of the row.
pub data Entry { day: Int, occasion: Occasion, search: Search, mind: Mind }
pub Entry is Json

// What holds of a search on this occasion, part of the way along the row or at its end.
pub spec fn suits(occasion: Occasion, search: Search, mind: Mind) -> Bool {
  // She learns nothing outside a lesson, so one mind explains every wag there.
  is_unaided = every visit in search.visits {
    visit.reward is none and visit.wag == mind.wag(visit.clues)
  }

  match occasion {
    :lesson => every visit in search.visits { visit.sat or visit.reward is none }
    :inspection(suspect, _) => is_unaided
      and inspection.tests(search.row, suspect)
      and every cue in Cue.all { cue == :mold or mind.trust(cue) <= mind.trust(suspect) }
    :shift(_) => is_unaided
  }
}

// If two shortcuts were tied for her favorite, either is a right guess.
pub fn Entry.was_guessed(self) -> Bool {
  claim if suits(@occasion, @search, @mind) {
    result
      == (@occasion is :inspection(_, guess)
        and every cue: Shortcut { @mind.trust(cue) <= @mind.trust(guess) })
  }

  @occasion is :inspection(suspect, guess) and @mind.trust(guess) == @mind.trust(suspect)
}

pub fn shift_tally(entries: [Entry]) -> Tally {
  pallets = entries.filter(entry => entry.occasion is :shift(_))
  Tally(pallets.flat_map(entry => entry.search.visits))
}

// The shortcut that the latest inspection tested.
pub fn exposed(entries: [Entry]) -> Shortcut? {
  for entry in reverse entries {
    if entry.occasion is :inspection(suspect, _) { return suspect }
  }

  none
}
