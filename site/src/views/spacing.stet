// Keeps a chart's lines, or its labels, from hiding each other.

// Moves crowded heights apart until there's a gap between each two, from `top` to `bottom`. They
// keep their order, and of two that are equal, the one that's listed first goes above.
pub fn spread(heights: [Int], gap: Int, top: Int, bottom: Int) -> List<Int> {
  order = List.filled_by(heights.size, index => index).sorted_by(index => heights[index])

  // Halfway between pushing them down and pushing them up, a crowd stays centered.
  var down = order.map(index => heights[index]), up = copy down
  for rank in 1..order.size { down[rank] = max(down[rank], down[rank - 1] + gap) }
  for rank in reverse 1..order.size { up[rank - 1] = min(up[rank - 1], up[rank] - gap) }

  var placed = List.filled(heights.size, 0)
  for rank, index in order {
    (above, below) = (rank * gap, (order.size - 1 - rank) * gap)
    placed[index] = ((down[rank] + up[rank]) / 2).clamp(top + above, bottom - below)
  }

  placed
}
