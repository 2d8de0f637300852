// The levels are for mold, tape, sandwich, puddle, sticker and last place.
const muddled = Mind { levels: [31, 45, 15, 98, 14, 20] }

test "her wag adds up the cues that are there, and a faint smell counts two thirds" {
  expect muddled.wag(Clues {}) == 0
  expect muddled.wag(Clues { smell: :strong, props: [:tape], is_last: true }) == 96
  expect muddled.wag(Clues { smell: :faint, props: [:sticker] }) == 34
}

test "she sits at 60, and not at 59" {
  expect muddled.sits(Clues { props: [:tape, :sandwich] })
  expect not muddled.sits(Clues { props: [:tape, :sticker] })
}

test "a treat credits every cue that's there, up to 100" {
  var mind = copy muddled
  mind.credit(Clues { smell: :faint, props: [:puddle], is_last: true })
  expect mind.levels == [39, 45, 15, 100, 14, 28]
}

test "a sit for nothing costs every cue that's there, down to 10" {
  var mind = copy muddled
  mind.doubt(Clues { smell: :strong, props: [:tape, :sandwich] })
  expect mind.levels == [19, 33, 10, 98, 14, 20]
}

test "her favorite shortcut is never mold, and a tie goes to the first" {
  expect muddled.favorite_shortcut() == :puddle
  expect Mind { levels: [100, 10, 10, 10, 10, 11] }.favorite_shortcut() == :last
  expect Mind { levels: [100, 10, 40, 10, 40, 40] }.favorite_shortcut() == :sandwich
}
