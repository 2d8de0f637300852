test "four spoons of mold pack two rotten crates, and repacking gives them back" {
  two_rotten = Layout().packed(0, :rotten).packed(1, :rotten)
  expect two_rotten.spoons_left() == 0
  expect two_rotten.packed(2, :speck) fails Shortage.mold
  expect two_rotten.packed(1, :speck).spoons_left() == 1
  expect two_rotten.packed(1, :speck).packed(2, :sealed).spoons_left() == 0
}

test "there are five props, and one that's taken off can be used again" {
  var layout = Layout()
  for place in 0..5 { layout = layout.toggled(place, :tape) }
  expect layout.props_left() == 0
  expect layout.toggled(0, :puddle) fails Shortage.props

  moved = layout.toggled(1, :tape).toggled(0, :puddle)
  expect moved.row[0].props == [:tape, :puddle] and moved.row[1].props.is_empty()
}
