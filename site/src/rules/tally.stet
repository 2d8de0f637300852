// The score. Every crate that's searched counts as exactly one of four outcomes.
import json { Json }
import ./cues { Clues }

pub table Outcome | label: Str     | plural: Str {
  find            | "Find"         | "Finds"
  miss            | "Miss"         | "Misses"
  false_alarm     | "False alarm"  | "False alarms"
  correct_pass    | "Correct pass" | "Correct passes"
}

pub type Reward = treat | nothing
pub Reward is Json

// What happened at one crate. It has a reward only once the trainer has answered a sit.
pub data Visit { clues: Clues, wag: Int, sat: Bool, is_moldy: Bool, reward: Reward? = none }
pub Visit is Json

table judge(is_moldy: Bool, sat: Bool) -> Outcome {
  true  | true  => :find
  true  | false => :miss
  false | true  => :false_alarm
  false | false => :correct_pass
}

pub fn Visit.outcome(self) -> Outcome { judge(@is_moldy, @sat) }

pub data Tally { finds: Int = 0, misses: Int = 0, false_alarms: Int = 0, correct_passes: Int = 0 }

pub fn Tally.new(visits: [Visit]) -> Tally {
  claim result.finds + result.misses + result.false_alarms + result.correct_passes == visits.size
  claim result.finds == visits.count(visit => visit.is_moldy and visit.sat)
  claim result.misses == visits.count(visit => visit.is_moldy and not visit.sat)
  claim result.false_alarms == visits.count(visit => not visit.is_moldy and visit.sat)
  claim result.correct_passes == visits.count(visit => not visit.is_moldy and not visit.sat)

  var tally = Tally {}
  for visit in visits {
    match visit.outcome() {
      :find => tally.finds += 1
      :miss => tally.misses += 1
      :false_alarm => tally.false_alarms += 1
      :correct_pass => tally.correct_passes += 1
    }
  }

  tally
}

pub fn Tally.count(self, outcome: Outcome) -> Int {
  match outcome {
    :find => @finds
    :miss => @misses
    :false_alarm => @false_alarms
    :correct_pass => @correct_passes
  }
}

pub fn Tally.mistakes(self) -> Int { @misses + @false_alarms }

pub fn Tally.right(self) -> Int { @finds + @correct_passes }

// The page labels each crate with its outcome, and shows these totals beside them.
pub proof fn totals_match_the_labels(visits: [Visit], outcome: Outcome) {
  claim Tally(visits).count(outcome) == visits.count(visit => visit.outcome() == outcome)
  claim Tally(visits).right() == visits.count(visit => visit.sat == visit.is_moldy)
  claim Tally(visits).right() + Tally(visits).mistakes() == visits.size
}
