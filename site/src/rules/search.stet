// One walk along a row of crates, from left to right.
import json { Json }
import ./crates { Place, Row, row_size }
import ./cues { Clues, Cue }
import ./mind { Mind }
import ./tally { Outcome, Reward, Tally, Visit }

pub type Search { pub readonly row: Row, pub readonly visits: List<Visit> }
  // Each crate that she has reached has one visit, which is judged by what's really in the crate.
  claim @visits.size <= row_size
  claim every place in 0..@visits.size {
    @visits[place].is_moldy == @row[place].contents.is_moldy
      and @visits[place].clues == @row[place].clues(place)
  }
  // The wag that the trainer reads always explains whether she sat.
  claim every visit in @visits { 0 <= visit.wag <= 600 and visit.sat == (visit.wag >= 60) }
  claim every method { continues(self, old self) }

pub Search is Json

// What has been counted stays as it was. All that a visit can gain is its first answer.
pub spec fn continues(now: Search, earlier: Search) -> Bool {
  identical(now.row, earlier.row)
    and now.visits.size >= earlier.visits.size
    and every place in 0..earlier.visits.size {
      (visit, was) = (now.visits[place], earlier.visits[place])
      identical(visit, was) or identical(Visit { ..visit, reward: none }, was)
    }
}

pub fn Search.new(take row: Row) -> Search { Search { row, visits: [] } }

// This is none once she has searched the whole row.
pub fn Search.next_place(self) -> Place? { Place.of(@visits.size) }

pub fn Search.tally(self) -> Tally {
  claim every outcome: Outcome {
    result.count(outcome) == @visits.count(visit => visit.outcome() == outcome)
  }

  Tally(@visits)
}

pub fn Search.sniff(edit self, mind: Mind) {
  claim identical(@row, old @row)
  claim if old @next_place() is some(place) {
    @visits.size == place + 1
      and @visits[..place] == old @visits
      and @visits[place].sat == mind.sits(@row[place].clues(place))
      and @visits[place].wag == mind.wag(@row[place].clues(place))
  } else {
    identical(self, old self)
  }

  place = @next_place() else return
  clues = @row[place].clues(place)
  is_moldy = @row[place].contents.is_moldy
  @visits.push(Visit { wag: mind.wag(clues), sat: mind.sits(clues), clues, is_moldy })
}

// Whether she sat at the latest crate, and has had no answer.
pub fn Search.has_open_sit(self) -> Bool {
  @visits.last() is some(visit) and visit.sat and visit.reward is none
}

// A treat adds 8 to every cue at the crate, up to 100. No treat takes 12 from each, down to 10.
// What's really in the crate makes no difference.
pub spec fn has_learned(now: Mind, earlier: Mind, clues: Clues, reward: Reward) -> Bool {
  every cue: Cue {
    now.trust(cue) == match (clues.has(cue), reward) {
      (false, _) => earlier.trust(cue)
      (true, :treat) => min(earlier.trust(cue) + 8, 100)
      (true, :nothing) => max(earlier.trust(cue) - 12, 10)
    }
  }
}

pub fn Search.answer_sit(edit self, reward: Reward, edit mind: Mind) {
  proved require @has_open_sit()
  claim not @has_open_sit()
  claim @visits.size == old @visits.size
  claim @visits.last() is some(answered)
    and answered.reward == reward
    and has_learned(mind, old mind, answered.clues, reward)

  edit visit = @visits[@visits.size - 1]
  visit.reward = reward
  mind.learn(visit.clues, reward)
}
