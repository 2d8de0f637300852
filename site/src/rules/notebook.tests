import random
import ../helpers/notebooks { between, ranges }
import ./cues { Smell }

const sample = between([26, 15, 18, 10, 50, 10], [26, 95, 68, 10, 70, 30])

test "a cue alone on a crate is measured, but a speck can leave two trusts" {
  expect Notebook().after_wag(Clues { props: [:tape] }, 37).range(:tape).text() == "37"
  expect Notebook().after_wag(Clues { smell: :faint }, 12).range(:mold).text() == "18–19"
  expect Notebook().after_wag(Clues { smell: :faint }, 13).range(:mold).text() == "20"
}

test "an answer moves both ends for the cues there, within 10 to 100" {
  clues = Clues { smell: :faint, props: [:tape] }
  expect ranges(sample.after_answer(clues, :treat)) == "34 23–100 18–68 10 50–70 10–30"
  expect ranges(sample.after_answer(clues, :nothing)) == "14 10–83 18–68 10 50–70 10–30"
}

test "the guard raises the tops of the props alone" {
  expect ranges(sample.after_guard()) == "26 15–100 18–100 10–66 50–100 10–30"
}

test "a report caps the shortcuts, and a range that it would empty starts again" {
  expect ranges(sample.after_report(50)) == "26 15–50 18–50 10 50 10–30"
  expect ranges(sample.after_report(20)) == "26 15–20 18–20 10 10–100 10–20"
}

// Every wag that the crate could get, with this cue at this trust and the others in their ranges.
fn possible_wags(notebook: Notebook, clues: Clues, fixed: Cue, fixed_trust: Int) -> Set<Int> {
  var wags = Set.of([0])
  for cue in clues.cues() {
    range = if cue == fixed {
      Range { low: fixed_trust, high: fixed_trust }
    } else {
      notebook.range(cue)
    }

    var longer = Set<Int>()
    for trust in range.low..=range.high {
      share = if cue == :mold and clues.smell == :faint { trust * 2 / 3 } else { trust }
      for wag in wags { longer.add(wag + share) }
    }

    wags = longer
  }

  wags
}

test "a wag leaves just the trusts that trying them all finds" (seed: u32) {
  set_time_limit(120s)
  var rng = random.new(seed), notebook = Notebook()
  for cue in Cue.all {
    low = rng.between(10, 100)
    notebook.write(cue, low, min(low + rng.below(9), 100))
  }

  clues = Clues {
    smell: Smell.all[rng.below(3)],
    props: props.filter(_ => rng.chance(0.4)),
    is_last: rng.chance(0.4),
  }

  for cue in Cue.all {
    was = notebook.range(cue)
    trials = List.filled_by(
      was.high - was.low + 1,
      step => (was.low + step, possible_wags(notebook, clues, cue, was.low + step)),
    )
    for wag in notebook.wag(clues).low - 2..=notebook.wag(clues).high + 2 {
      fits = trials.filter(trial => trial.1.has(wag)).map(trial => trial.0)
      expected = Range { low: fits.min() else 10, high: fits.max() else 100 }
      expect notebook.after_wag(clues, wag).range(cue)
        == if clues.has(cue) { expected } else { was }
    }
  }
}
