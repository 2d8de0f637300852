import ./crates { Crate }

// She trusts mold by 60, and blue tape by 70.
const tape_lover = Mind { levels: [60, 70, 10, 10, 10, 10] }

fn mixed_row() -> Row {
  [
    Crate { contents: :rotten, props: [:puddle] },
    Crate { contents: :speck },
    Crate { props: [:tape] },
    Crate { contents: :sealed },
    Crate { contents: :sealed, props: [:tape] },
    Crate { contents: :speck, props: [:sticker] },
  ]
}

test "each crate is judged once, by what she did and what was in it" {
  var search = Search(mixed_row())
  for _ in 0..8 { search.sniff(tape_lover) }
  expect search.visits.map(visit => visit.wag) == [70, 40, 70, 0, 70, 60]
  expect search.visits.map(visit => visit.outcome())
    == [:find, :miss, :false_alarm, :miss, :find, :find]
  expect search.tally() == Tally { finds: 3, misses: 2, false_alarms: 1, correct_passes: 0 }
}

test "an answer teaches her about the crate that she's sitting at" {
  var search = Search(mixed_row()), mind = copy tape_lover
  expect not search.has_open_sit()
  search.sniff(mind)
  if search.has_open_sit() { search.answer_sit(:treat, edit mind) }
  expect mind.levels == [68, 70, 10, 18, 10, 10]

  search.sniff(mind)
  expect not search.has_open_sit()
  search.sniff(mind)
  if search.has_open_sit() { search.answer_sit(:nothing, edit mind) }
  expect mind.levels == [68, 58, 10, 18, 10, 10]
}

test "a saved visit whose wag doesn't explain the sit can't be read" {
  var search = Search(mixed_row())
  search.sniff(tape_lover)
  (wag, is_read) = each((60, true), (59, false), (601, false))
  text = json.encode(search).replace(`"wag":70`, `"wag":` + "{wag}")
  expect (json.try_decode<Search>(text) is not none) == is_read
}
