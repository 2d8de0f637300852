// What the notebook says that she'll do along a row.
part proofs/true_forecast

import ./course { Course }
import ./crates { Place, Row, row_size }
import ./evidence { as_it_stands, look_alike, notebook_keeps_her_secrets, notebook_of }
import ./mind { Mind, wag_to_sit }
import ./notebook { Notebook, Range }
import ./search { has_learned }

pub table Outlook | label: Str {
  will_sit        | "Will sit"
  might_sit       | "Might sit"
  will_walk_on    | "Will walk on"
}

pub fn outlook(wag: Range) -> Outlook {
  claim (result == :will_sit) == (wag.low >= 60)
  claim if wag.low <= wag.high { (result == :will_walk_on) == (wag.high < 60) }

  if wag.low >= wag_to_sit {
    :will_sit
  } else if wag.high < wag_to_sit {
    :will_walk_on
  } else {
    :might_sit
  }
}

// The range of her wag at one crate, after all that she may learn at the ones before it.
pub fn wag_at(notebook: Notebook, row: Row, place: Place) -> Range {
  claim never panics
  claim result == supposed_at(notebook, row, place).wag(row[place].clues(place))

  var supposed = copy notebook
  for earlier in 0..place {
    invariant supposed == supposed_at(notebook, row, earlier)

    supposed = past_crate(supposed, row, earlier)
  }

  supposed.wag(row[place].clues(place))
}

// Sealed mold is a find too, so a sit there is supposed to get a treat.
fn past_crate(supposed: Notebook, row: Row, place: Place) -> Notebook {
  clues = row[place].clues(place)
  moved = supposed.after_answer(clues, if row[place].contents.is_moldy { :treat } else { :nothing })
  match outlook(supposed.wag(clues)) {
    :will_sit => moved
    :might_sit => supposed.stretched_over(moved)
    :will_walk_on => supposed
  }
}
