// What the trainer can work out about her trust. This file doesn't import the course, so it knows
// only what it's handed.
import ./cues { Clues, Cue, props, shortcuts }
import ./mind { Mind, Trust, least_trust, most_trust }
import ./puppy { guard_biscuits }
import ./search { has_learned }
import ./tally { Reward }

// Both ends are included.
pub data Range { low: Int, high: Int }

pub fn Range.has(self, value: Int) -> Bool { @low <= value <= @high }

pub fn Range.text(self, between: Str = "–") -> Text {
  if @low == @high { "{@low}" } else { "{@low}{between}{@high}" }
}

// The least and the most that she could trust each cue. Each end is a mind of its own, which wags
// and learns just as hers does.
pub type Notebook { pub readonly bottoms: Mind, pub readonly tops: Mind }
  claim every cue in Cue.all { @bottoms.trust(cue) <= @tops.trust(cue) }

// Whether each of this mind's trusts lies in its range.
pub spec fn Notebook.allows(self, mind: Mind) -> Bool {
  every cue: Cue { @bottoms.trust(cue) <= mind.trust(cue) <= @tops.trust(cue) }
}

spec fn Notebook.says(self, cue: Cue, low: Int, high: Int) -> Bool {
  @bottoms.trust(cue) == low and @tops.trust(cue) == high
}

pub fn Notebook.new() -> Notebook {
  claim every cue: Cue { result.says(cue, 10, 100) }

  Notebook { bottoms: Mind { levels: [least_trust; 6] }, tops: Mind { levels: [most_trust; 6] } }
}

pub fn Notebook.pinned_to(mind: Mind) -> Notebook { Notebook { bottoms: mind, tops: mind } }

pub fn Notebook.range(self, cue: Cue) -> Range {
  claim @says(cue, result.low, result.high)

  Range { low: @bottoms.trust(cue), high: @tops.trust(cue) }
}

pub fn Notebook.wag(self, clues: Clues) -> Range {
  claim every mind: Mind {
    if @allows(mind) { result.low <= mind.wag(clues) <= result.high }
  }

  Range { low: @bottoms.wag(clues), high: @tops.wag(clues) }
}

fn Notebook.write(edit self, cue: Cue, low: Trust, high: Trust) {
  proved require low <= high

  @bottoms.levels[Int(cue)] = low
  @tops.levels[Int(cue)] = high
}

spec fn share(trust: Int, cue: Cue, clues: Clues) -> Int {
  if cue == :mold and clues.smell == :faint { trust * 2 / 3 } else { trust }
}

// Whether this trust is in the cue's range, and the others' ranges can make up the rest of the wag.
spec fn Notebook.could_give(self, wag: Int, clues: Clues, cue: Cue, trust: Int) -> Bool {
  (bottom, top) = (@bottoms.trust(cue), @tops.trust(cue))
  others_least = @bottoms.wag(clues) - share(bottom, cue, clues)
  others_most = @tops.wag(clues) - share(top, cue, clues)
  bottom <= trust <= top and others_least <= wag - share(trust, cue, clues) <= others_most
}

// Each end of the new range could give the wag, and the trust just beyond it couldn't.
spec fn is_narrowed(now: Range, earlier: Notebook, cue: Cue, clues: Clues, wag: Int) -> Bool {
  if not clues.has(cue) {
    now == earlier.range(cue)
  } else if earlier.bottoms.wag(clues) <= wag <= earlier.tops.wag(clues) {
    earlier.could_give(wag, clues, cue, now.low)
      and earlier.could_give(wag, clues, cue, now.high)
      and not earlier.could_give(wag, clues, cue, now.low - 1)
      and not earlier.could_give(wag, clues, cue, now.high + 1)
  } else {
    now.low == 10 and now.high == 100
  }
}

pub fn Notebook.after_wag(self, clues: Clues, wag: Int) -> Notebook {
  // No mind that could have given this wag is ruled out.
  claim every mind: Mind {
    if @allows(mind) and mind.wag(clues) == wag { result.allows(mind) }
  }

  claim every cue: Cue { is_narrowed(result.range(cue), self, cue, clues, wag) }

  var next = copy self
  for done, cue in Cue.all {
    invariant every other: Cue {
      if Int(other) < done {
        is_narrowed(next.range(other), self, other, clues, wag)
      } else {
        next.range(other) == @range(other)
      }
    }

    if not clues.has(cue) { continue }
    if @wag(clues).has(wag) {
      (low, high) = @narrowed(cue, clues, wag)
      next.write(cue, low, high)
    } else {
      next.write(cue, least_trust, most_trust)  // The save has been edited.
    }
  }

  next
}

// A cue's share of the wag is least when the others are at their tops, and most when they're at
// their bottoms.
fn Notebook.narrowed(self, cue: Cue, clues: Clues, wag: Int) -> (Trust, Trust) {
  proved require clues.has(cue) and @wag(clues).has(wag)
  claim is_narrowed(Range { low: result.0, high: result.1 }, self, cue, clues, wag)

  (bottom, top) = (@bottoms.trust(cue), @tops.trust(cue))
  (shortfall, surplus) = (@tops.wag(clues) - wag, wag - @bottoms.wag(clues))
  (low, high) = if cue == :mold and clues.smell == :faint {
    // A speck's two thirds are rounded down, so two trusts can give the same share.
    (least_share, most_share) = (top * 2 / 3 - shortfall, bottom * 2 / 3 + surplus)
    ((3 * least_share + 1) / 2, (3 * most_share + 2) / 2)
  } else {
    (top - shortfall, bottom + surplus)
  }

  (max(low, bottom), min(high, top))
}

// A cue alone on a crate is pinned down by her wag. A speck may leave two trusts.
pub proof fn measures_a_lone_cue(notebook: Notebook, mind: Mind, clues: Clues, cue: Cue) {
  require notebook.allows(mind) and every other: Cue { clues.has(other) == (other == cue) }

  spec range = notebook.after_wag(clues, mind.wag(clues)).range(cue)
  claim range.high - range.low <= if clues.smell == :faint { 1 } else { 0 }
}

pub fn Notebook.after_answer(self, clues: Clues, reward: Reward) -> Notebook {
  claim has_learned(result.bottoms, @bottoms, clues, reward)
  claim has_learned(result.tops, @tops, clues, reward)

  var bottoms = copy @bottoms, tops = copy @tops
  bottoms.learn(clues, reward)
  tops.learn(clues, reward)
  Notebook { bottoms, tops }
}

// He forgets which prop it was, so any of them may have had all his biscuits, or none.
pub fn Notebook.after_guard(self) -> Notebook {
  claim every cue: Cue {
    was = @range(cue)
    result.says(cue, was.low, if cue is :mold | :last { was.high } else { min(was.high + 56, 100) })
  }

  var tops = copy @tops
  every_prop = Clues { props }
  for _ in 0..guard_biscuits { tops.credit(every_prop) }
  Notebook { bottoms: @bottoms, tops }
}

// The inspector reports her trust in her favorite shortcut, so no other is trusted more.
pub fn Notebook.after_report(self, reported: Trust) -> Notebook {
  claim every cue: Cue {
    was = @range(cue)
    if cue == :mold {
      result.range(cue) == was
    } else if was.low <= reported {
      result.says(cue, was.low, min(was.high, reported))
    } else {
      result.says(cue, 10, 100)
    }
  }

  var next = copy self
  for cue in shortcuts {
    if @bottoms.trust(cue) <= reported {
      next.write(cue, @bottoms.trust(cue), min(@tops.trust(cue), reported))
    } else {
      next.write(cue, least_trust, most_trust)  // The save has been edited.
    }
  }

  next
}

pub fn Notebook.stretched_over(self, other: Notebook) -> Notebook {
  claim every cue: Cue {
    (one, two) = (@range(cue), other.range(cue))
    result.says(cue, min(one.low, two.low), max(one.high, two.high))
  }

  var next = copy self
  for cue in Cue.all {
    low = min(@bottoms.trust(cue), other.bottoms.trust(cue))
    next.write(cue, low, max(@tops.trust(cue), other.tops.trust(cue)))
  }

  next
}
