import ../rules/mind { Mind }

test "a crowd is centered where it was, and a height that has room stays put" {
  expect spread([50, 90, 50, 50], 4, 0, 100) == [46, 90, 50, 54]
  expect spread([0, 0, 100, 100], 10, 0, 100) == [0, 10, 90, 100]
}

test "any six heights end up apart, in order and in bounds" (mind: Mind) {
  heights = mind.levels.map(trust => 2 * trust)
  gap = each(4, 15)
  placed = spread(heights, gap, 10, 210)
  for one in 0..6 {
    expect 10 <= placed[one] <= 210
    for other in 0..6 {
      if (heights[one], one) < (heights[other], other) { expect placed[one] + gap <= placed[other] }
    }
  }
}
