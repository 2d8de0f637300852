// Trainers who can play any puppy's game, with no page.
import random
import ../rules/course { Course, Move }
import ../rules/crates { Contents, Place, row_size }
import ../rules/cues { props, shortcuts }

pub fn after(take course: Course, moves: [Move]) -> Course {
  for move in moves { course.play(move) }
  course
}

// Lets her search to the end of the row, with a treat for each find and none for a false alarm.
pub fn finish_row(edit course: Course) {
  while course.phase is :searching(_) {
    course.play(:sniff)
    is_find = course.search.visits.last()?.is_moldy == true
    course.play(:answer(if is_find { :treat } else { :nothing }))
  }
}

pub fn after_row(take course: Course, moves: [Move]) -> Course {
  course = after(course, moves)
  finish_row(edit course)
  course
}

pub fn after_first_lesson(seed: u32) -> Course { after_row(Course(seed), [:send_in]) }

// Plays on to the next morning, or to the end. This trainer always blames the blue tape.
pub fn finish_day(edit course: Course) {
  course.play(:send_in)
  while course.phase is not (:planning | :graduated) {
    course.play(:guess(:tape))
    finish_row(edit course)
    course.play(:go_on)
  }
}

// Repeats her old trainer's row for this many days.
pub fn drilled(seed: u32, days: Int) -> Course {
  var course = Course(seed)
  for _ in 0..days { finish_day(edit course) }
  course
}

// Tries out small changes to each day's row, and keeps those that would teach her more.
pub fn coached(seed: u32, days: Int) -> Course {
  var course = Course(seed), rng = random.new(seed)
  for _ in 0..days {
    for _ in 0..150 {
      var trial = copy course
      for _ in 0..3 {
        trial.play(random_edit(edit rng)) catch _ { continue }
      }

      if promise(trial) >= promise(course) { course = trial }
    }

    finish_day(edit course)
  }

  course
}

// Coaches her for up to eight days, and wastes the rest on bare crates, which teach her nothing.
// This stops at the end of her last pallet, just before she's graded.
pub fn neglected_after(seed: u32, days: Int) -> Course {
  var course = coached(seed, days)
  course.play(:clear)
  for _ in days..8 { finish_day(edit course) }
  for move in [Move.send_in, Move.go_on, Move.go_on, Move.go_on] {
    course = after_row(course, [move])
  }

  course
}

// A whole game of random moves: its first morning, and how it stands after each that isn't refused.
pub fn random_game(seed: u32) -> List<Course> {
  var course = Course(seed), rng = random.new(seed)
  var game: List<Course> = [course]
  while course.phase != :graduated {
    course.play(random_move(edit rng)) catch _ { continue }
    game.push(course)
  }

  game
}

// Any move at all, whether or not it's wise, or belongs to the phase.
pub fn random_move(edit rng: random.Rng) -> Move {
  match rng.below(12) {
    0 => :send_in
    1 => :go_on
    2 => :guess(shortcuts[rng.below(5)])
    3 => :answer(:treat)
    4 => :answer(:nothing)
    5..=7 => :sniff
    else => random_edit(edit rng)
  }
}

fn random_edit(edit rng: random.Rng) -> Move {
  place = Place(rng.below(row_size))
  if rng.chance(0.4) {
    :pack(place, Contents.all[rng.below(3)])
  } else {
    :toggle(place, props[rng.below(4)])
  }
}

// The last place counts extra, since a row has only one with which to untrain her.
fn promise(take course: Course) -> Int {
  mind = after_row(course, [:send_in]).mind
  3 * mind.trust(:mold) - 2 * mind.trust(:last) - shortcuts.sum(cue => mind.trust(cue))
}
