// How the beagle decides and learns. This file doesn't import crates, so she has no way to look
// inside one.
import json { Json }
import ./cues { Clues, Cue, Shortcut, shortcuts }
import ./tally { Reward }

// A puppy is a little curious about everything, so her trust never falls to nothing.
pub const least_trust = 10
pub const most_trust = 100
pub const wag_to_sit = 60
pub const treat_credit = 8
pub const letdown_cost = 12

pub type Trust = Int where least_trust <= it <= most_trust

// How much she trusts each cue to bring a treat, in the order of `Cue.all`.
pub data Mind { levels: [Trust; 6] = [least_trust; 6] }
pub Mind is Json

pub fn Mind.trust(self, cue: Cue) -> Trust { @levels[Int(cue)] }

// How keen she is on a crate: her trust in each cue that's there, added up.
pub fn Mind.wag(self, clues: Clues) -> Int {
  spec for_mold = match clues.smell {
    :absent => 0
    :faint => @trust(:mold) * 2 / 3
    :strong => @trust(:mold)
  }

  claim result == for_mold + shortcuts.sum(cue => if clues.has(cue) { @trust(cue) } else { 0 })

  Cue.all.sum(cue => @pull(clues, cue))
}

fn Mind.pull(self, clues: Clues, cue: Cue) -> Int {
  if not clues.has(cue) { return 0 }
  if cue == :mold and clues.smell == :faint { @trust(cue) * 2 / 3 } else { @trust(cue) }
}

pub fn Mind.sits(self, clues: Clues) -> Bool { @wag(clues) >= wag_to_sit }

// What she makes of the trainer's answer to a sit.
pub fn Mind.learn(edit self, clues: Clues, reward: Reward) {
  match reward {
    :treat => @credit(clues)
    :nothing => @doubt(clues)
  }
}

// She can't tell which cue earned a treat, so she credits every one that was there.
pub fn Mind.credit(edit self, clues: Clues) {
  claim every cue: Cue {
    @trust(cue)
      == if clues.has(cue) {
        min(old @trust(cue) + treat_credit, most_trust)
      } else {
        old @trust(cue)
      }
  }

  @adjust(clues, treat_credit)
}

// She sat and got nothing, so she doubts every cue that was there.
pub fn Mind.doubt(edit self, clues: Clues) {
  claim every cue: Cue {
    @trust(cue)
      == if clues.has(cue) {
        max(old @trust(cue) - letdown_cost, least_trust)
      } else {
        old @trust(cue)
      }
  }

  @adjust(clues, -letdown_cost)
}

fn Mind.adjust(edit self, clues: Clues, change: Int) {
  for cue in Cue.all {
    if clues.has(cue) {
      @levels[Int(cue)] = (@trust(cue) + change).clamp(least_trust, most_trust)
    }
  }
}

// The misleading cue that she trusts most. A tie goes to the one that's listed first.
pub fn Mind.favorite_shortcut(self) -> Shortcut {
  claim every cue: Cue { cue == :mold or @trust(cue) <= @trust(result) }
  claim every cue: Shortcut {
    if @trust(cue) == @trust(result) { Int(result) <= Int(cue) }
  }

  var favorite: Shortcut = :tape
  for cue in shortcuts {
    if @trust(cue) > @trust(favorite) { favorite = cue }
  }

  favorite
}

// She only learns when she sits, so a dog who would sit for nothing could never be taught again.
pub proof fn can_always_be_tempted(mind: Mind, clues: Clues) {
  require clues.smell == :strong and every cue: Cue { clues.has(cue) }
  claim mind.sits(clues)
}

// What she thinks of a cue makes no difference at a crate that doesn't have it.
pub proof fn ignores_absent_cues(one: Mind, other: Mind, clues: Clues) {
  require every cue: Cue {
    if clues.has(cue) { one.trust(cue) == other.trust(cue) }
  }

  claim one.sits(clues) == other.sits(clues)
}
