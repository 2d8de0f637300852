import ./cues { Clues, Shortcut }
import ./mind { Mind }
import ./search { Search }
import ./tally { Visit }

fn work(mind: Mind, seed: u32) -> Tally {
  var visits = List<Visit>()
  for index in 0..pallet_count {
    var search = Search(pallet(seed, index))
    for _ in 0..row_size { search.sniff(mind) }
    visits.extend(search.visits)
  }

  Tally(visits)
}

test "a good nose is perfect, and an untrained one finds nothing" (seed: u32) {
  good_nose = Mind { levels: [90, 10, 10, 10, 10, 10] }
  expect work(good_nose, seed) == Tally { finds: 7, correct_passes: 11 }
  expect work(Mind {}, seed) == Tally { misses: 7, correct_passes: 11 }
}

test "a good nose is perfect on Hazel's shift" {
  good_nose = Mind { levels: [90, 10, 10, 10, 10, 10] }
  expect work(good_nose, 614287) == Tally { finds: 7, correct_passes: 11 }
}

test "a dog who sits for any shortcut isn't hired" (any_mind: Mind, habit: Shortcut, seed: u32) {
  var mind = copy any_mind
  mind.levels[Int(habit)] = max(mind.trust(habit), 60)
  expect grade(work(mind, seed)) is :probation | :office_dog
}

test "a dog who would miss a rotten crate isn't hired" (mind: Mind, seed: u32) {
  expect mind.sits(Clues { smell: :strong }) or grade(work(mind, seed)) is :probation | :office_dog
}

test "misses and false alarms both count against her grade" {
  expect grade(Tally { finds: 7, correct_passes: 11 }) == :top_dog
  expect grade(Tally { false_alarms: 1 }) == :hired
  expect grade(Tally { misses: 2 }) == :hired
  expect grade(Tally { misses: 2, false_alarms: 1 }) == :probation
  expect grade(Tally { false_alarms: 5 }) == :probation
  expect grade(Tally { misses: 1, false_alarms: 5 }) == :office_dog
}

test "her mistakes can be counted beforehand, whatever her seed" (mind: Mind, seed: u32) {
  expect mistakes_of(mind) == work(mind, seed).mistakes()
}

// Five fresh crates have two props or more.
test "props that are each well under the line can add up to probation" {
  mistakes = mistakes_of(Mind { levels: [100, 40, 40, 40, 40, 10] })
  expect mistakes == 5 and grade_for(mistakes) == :probation
}
