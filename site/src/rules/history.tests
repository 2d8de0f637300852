import random
import ./trainers { random_move }

test "however she's trained, the chart has the minds that she really had" (seed: u32) {
  var course = Course(seed), rng = random.new(seed)
  var seen: List<Snapshot> = [Snapshot { days: 0.0, mind: course.mind }]
  while course.phase != :graduated {
    (day, phase) = (course.day, course.phase)
    course.play(random_move(edit rng)) catch _ { continue }
    if course.day != day and course.day is 4 | 7 {
      seen.push(Snapshot { days: F64(day) + 0.5, mind: course.mind })
    } else if course.phase != phase and course.phase == :reviewing(:lesson) {
      seen.push(Snapshot { days: F64(day), mind: course.mind })
    }
  }

  expect seen.size == 12 and snapshots(course) == seen
}
