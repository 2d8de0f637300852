// What the trainer can work out about her trust. This file doesn't import the course, so it knows
// only what it's handed.
import ./cues { Clues, Cue, props, shortcuts }
import ./mind { Mind, Trust, least_trust, most_trust }
import ./puppy { guard_biscuits }
import ./tally { Reward }

// Both ends are included.
pub data Range { low: Int, high: Int }

pub fn Range.has(self, value: Int) -> Bool { @low <= value <= @high }

pub fn Range.text(self, between: Str = "–") -> Text {
  if @low == @high { "{@low}" } else { "{@low}{between}{@high}" }
}

// The least and the most that she could trust each cue. Each end is a mind of its own, which wags
// and learns just as hers does.
pub type Notebook { pub readonly bottoms: Mind, pub readonly tops: Mind }
  claim every cue in Cue.all { @bottoms.trust(cue) <= @tops.trust(cue) }

pub fn Notebook.new() -> Notebook {
  Notebook { bottoms: Mind { levels: [least_trust; 6] }, tops: Mind { levels: [most_trust; 6] } }
}

pub fn Notebook.pinned_to(mind: Mind) -> Notebook { Notebook { bottoms: mind, tops: mind } }

pub fn Notebook.range(self, cue: Cue) -> Range {
  Range { low: @bottoms.trust(cue), high: @tops.trust(cue) }
}

pub fn Notebook.wag(self, clues: Clues) -> Range {
  Range { low: @bottoms.wag(clues), high: @tops.wag(clues) }
}

fn Notebook.write(edit self, cue: Cue, low: Trust, high: Trust) {
  proved require low <= high

  @bottoms.levels[Int(cue)] = low
  @tops.levels[Int(cue)] = high
}

pub fn Notebook.after_wag(self, clues: Clues, wag: Int) -> Notebook {
  var next = copy self
  for cue in Cue.all {
    if not clues.has(cue) { continue }
    if @wag(clues).has(wag) {
      (low, high) = @narrowed(cue, clues, wag)
      next.write(cue, low, high)
    } else {
      next.write(cue, least_trust, most_trust)  // The save has been edited.
    }
  }

  next
}

// A cue's share of the wag is least when the others are at their tops, and most when they're at
// their bottoms.
fn Notebook.narrowed(self, cue: Cue, clues: Clues, wag: Int) -> (Trust, Trust) {
  proved require clues.has(cue) and @wag(clues).has(wag)

  (bottom, top) = (@bottoms.trust(cue), @tops.trust(cue))
  (shortfall, surplus) = (@tops.wag(clues) - wag, wag - @bottoms.wag(clues))
  (low, high) = if cue == :mold and clues.smell == :faint {
    // A speck's two thirds are rounded down, so two trusts can give the same share.
    (least_share, most_share) = (top * 2 / 3 - shortfall, bottom * 2 / 3 + surplus)
    ((3 * least_share + 1) / 2, (3 * most_share + 2) / 2)
  } else {
    (top - shortfall, bottom + surplus)
  }

  (max(low, bottom), min(high, top))
}

pub fn Notebook.after_answer(self, clues: Clues, reward: Reward) -> Notebook {
  Notebook { bottoms: answered(@bottoms, clues, reward), tops: answered(@tops, clues, reward) }
}

fn answered(take mind: Mind, clues: Clues, reward: Reward) -> Mind {
  match reward {
    :treat => mind.credit(clues)
    :nothing => mind.doubt(clues)
  }

  mind
}

// He forgets which prop it was, so any of them may have had all his biscuits, or none.
pub fn Notebook.after_guard(self) -> Notebook {
  var tops = copy @tops
  every_prop = Clues { props }
  for _ in 0..guard_biscuits { tops.credit(every_prop) }
  Notebook { bottoms: @bottoms, tops }
}

// The inspector reports her trust in her favorite shortcut, so no other is trusted more.
pub fn Notebook.after_report(self, reported: Trust) -> Notebook {
  var next = copy self
  for cue in shortcuts {
    if @bottoms.trust(cue) <= reported {
      next.write(cue, @bottoms.trust(cue), min(@tops.trust(cue), reported))
    } else {
      next.write(cue, least_trust, most_trust)  // The save has been edited.
    }
  }

  next
}

pub fn Notebook.stretched_over(self, other: Notebook) -> Notebook {
  var next = copy self
  for cue in Cue.all {
    low = min(@bottoms.trust(cue), other.bottoms.trust(cue))
    next.write(cue, low, max(@tops.trust(cue), other.tops.trust(cue)))
  }

  next
}
