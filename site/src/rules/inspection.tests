import ./cues { shortcuts }
import ./search { Search }
import ./tally { Tally }

fn inspect(mind: Mind, variation: Size) -> Tally {
  var search = Search(row_for(mind, variation))
  for _ in 0..row_size { search.sniff(mind) }
  search.tally()
}

test "a dog who only knows a shortcut is caught, whichever it is" {
  habit = shortcuts[each(0..shortcuts.size)]
  var mind = Mind {}
  mind.levels[Int(habit)] = 60
  false_alarms = if habit == :last { 1 } else { 2 }
  expect inspect(mind, each(0..3))
    == Tally { misses: 2, false_alarms, correct_passes: 4 - false_alarms }
}

test "a dog who follows the mold passes" {
  mind = Mind { levels: [90, 59, 20, 20, 20, 59] }
  expect inspect(mind, each(0..3)) == Tally { finds: 2, correct_passes: 4 }
}
