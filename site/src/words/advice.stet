// A word of advice around a lesson. It goes only by what the trainer could see, so it gives away
// nothing that's in her head.
import ../rules/cues { Shortcut, shortcuts }
import ../rules/lure { Lure, is_one_cue_short, lure_for }
import ../rules/notebook { Notebook }
import ../rules/tally { Visit }

// Days 1, 4 and 7 have news of their own, and by day 2 an inspection has always exposed a shortcut.
pub fn before_lesson(day: Int, notebook: Notebook, exposed: Shortcut?) -> Text {
  match day {
    2 if exposed is some(shortcut) => how_to_use(lure_for(notebook, shortcut))
    3 => "Will she sit for a bare rotten crate yet? Once she does, mold gets all the credit."
    5 => "Real mold is often just a speck, which smells two thirds as strong. She has to trust "
      + "mold by 90 to find one unaided."
    6 => "Weak shortcuts add up. Stack a few on a fresh crate, and see if she falls for it."
    8 => "Real crates come taped, wet and stickered, often several at once. Is she ready?"
    9 => "This is her last lesson. The truck comes tonight."
    else => panic("day {day} has no advice")
  }
}

fn how_to_use(lure: Lure) -> Text {
  match lure {
    :shortcut(_) =>
      "Keep her shortcut on the mold for now, so that she sits there. Put it on fresh "
        + "crates too, where it earns her nothing."
    :props_elsewhere => "Keep the last crate fresh, so that it earns her nothing. To get her to "
      + "sit beside mold elsewhere, pile props on it for now."
    :more_props =>
      "Her shortcut on the mold won't be enough for a sit. Put it on a rotten crate, and "
        + "add more props there until the forecast says “Will sit”."
    :last_crate =>
      "To get her to sit, put the mold in the last crate, with props, for now. Make it "
        + "rotten, and add props until the forecast says “Will sit”."
  }
}

pub fn after_lesson(visits: [Visit], notebook: Notebook) -> Str {
  passed_mold = visits.filter(visit => visit.clues.has(:mold) and not visit.sat)
  treated = visits.filter(visit => visit.reward == :treat)
  if treated.any(visit => not visit.is_moldy) {
    "You paid her for fresh fruit. That treat credited whatever else was on the crate."
  } else if treated.any(visit => not visit.clues.has(:mold)) {
    "She can't smell sealed mold. All the credit for that treat went to her shortcuts."
  } else if visits.any(visit => visit.clues.has(:mold) and visit.reward == :nothing) {
    "She found mold and got nothing for it. That sit counted against her nose."
  } else if not visits.any(visit => visit.sat) {
    "She never sat, so she learned nothing. Cues add up: pile several on one crate to tempt her."
  } else if passed_mold.any(visit => not is_one_cue_short(notebook, visit.clues)) {
    "She walked past mold, and a pass teaches her nothing. One more cue may not earn a sit, but a rotten last crate with all four props always does."
  } else if not passed_mold.is_empty() {
    "She walked past mold, and a pass teaches her nothing. Add a cue that she likes, to earn a sit."
  } else if visits.any(visit => visit.reward == :nothing) {
    "Fooling her in practice is good news. A sit for nothing weakens every cue on the crate."
  } else if treated.any(visit => shortcuts.any(cue => visit.clues.has(cue))) {
    "What a nose! At least, it looks that way. Mold wasn't the only thing that got the credit."
  } else {
    "Mold got all the credit today. Her shortcuts won't fade, though, until she sits for them in vain."
  }
}
