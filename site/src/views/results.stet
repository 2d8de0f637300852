// What she made of each crate, right under it.
import ../rules/crates { row_size }
import ../rules/search { Search }
import ../rules/tally { Outcome, Tally, Visit }
import ../words/narration
import ./emblem { Emblem }

pub view Results(search: Search) {
  <div class="under-crates">
    <Score tally={search.tally()}/>
    for place in 0..row_size {
      <div class="result">
        <span class="crate-number">"Crate {place + 1}"</span>
        if search.visits.get(place) is some(visit) {
          <strong class="outcome is-{visit.outcome().name}">{visit.outcome().label}</strong>
          <Noticed visit={visit}/>
          <small>"Wag {visit.wag}, {what_happened(visit)}"</small>
        } else {
          <span class="muted">"Not searched yet"</span>
        }
      </div>
    }
  </div>
}

pub view ShiftScore(tally: Tally) {
  <dl class="shift-score">
    for outcome in Outcome.all {
      <div class="is-{outcome.name}"><dt>{outcome.plural}</dt><dd>{tally.count(outcome)}</dd></div>
    }
  </dl>
}

view Score(tally: Tally) {
  <dl class="figures">
    for outcome in Outcome.all {
      <div><dt>{outcome.plural}</dt><dd>{tally.count(outcome)}</dd></div>
    }
  </dl>
}

pub view Noticed(visit: Visit) {
  live words = "She noticed {narration.listed(visit.clues)}"

  <span
    class="noticed"
    class.faint={visit.clues.smell == :faint}
    role="img"
    aria-label={@words}
    data-tip={@words}
  >
    for cue in visit.clues.cues() { <Emblem cue={cue}/> }
  </span>
}

fn what_happened(visit: Visit) -> Str {
  match visit.reward {
    some(:treat) => "sat, got a treat"
    some(:nothing) => "sat, no treat"
    none => if visit.sat { "sat" } else { "walked on" }
  }
}
