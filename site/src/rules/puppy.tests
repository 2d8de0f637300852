import ./search { Search }

test "every puppy is perfect on her old trainer's row, and can't find mold by itself" (seed: u32) {
  puppy = Puppy(seed)
  var search = Search(puppy.first_layout().row)
  for _ in 0..6 { search.sniff(puppy.first_mind()) }
  expect search.tally().mistakes() == 0 and search.tally().finds > 0
  expect not puppy.first_mind().sits(Clues { smell: :strong })
}

test "Hazel arrives trusting the puddle by 60, and the other cues by 10" {
  puppy = Puppy(614287)
  expect puppy.name == "Hazel" and puppy.habit == :puddle
  expect puppy.first_mind().levels == [10, 10, 10, 60, 10, 10]
}

test "her three secrets are all different" (seed: u32) {
  puppy = Puppy(seed)
  [first, second] = puppy.mishaps else panic("she should have two mishaps")
  expect first.prop != second.prop and first.prop != puppy.habit and second.prop != puppy.habit
}

test "the guard's biscuits are enough to make her sit for that prop alone" {
  var mind = Mind {}
  Mishap { day: 4, prop: :puddle }.spoil(edit mind)
  expect mind.levels == [10, 10, 10, 66, 10, 10]
}

test "the later inspections fall on different days for different puppies" {
  var seen = Set<List<Int>>()
  for seed in 0..100 { seen.add(Puppy(u32(seed)).inspection_days) }
  expect seen.size == 6
}
