import ../helpers/trainers { random_game }

test "however she's trained, the chart has the minds that she really had" (seed: u32) {
  game = random_game(seed)
  var seen: List<Snapshot> = [Snapshot { days: 0.0, mind: game[0].mind }]
  for earlier, course in game[1..] {
    (day, phase) = (game[earlier].day, game[earlier].phase)
    if course.day != day and course.day is 4 | 7 {
      seen.push(Snapshot { days: F64(day) + 0.5, mind: course.mind })
    } else if course.phase != phase and course.phase == :reviewing(:lesson) {
      seen.push(Snapshot { days: F64(day), mind: course.mind })
    }
  }

  expect seen.size == 12 and snapshots(game[game.size - 1]) == seen
}
