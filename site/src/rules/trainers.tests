// Trainers who play the game for the other tests.
import json
import random
import ./course { Course, Move }
import ./crates { Contents, Place, row_size }
import ./cues { Shortcut, props, shortcuts }

pub fn after(take course: Course, moves: [Move]) -> Course {
  for move in moves { course.play(move) }
  course
}

// Lets her search to the end of the row, with a treat for each find and none for a false alarm.
pub fn finish_row(edit course: Course) {
  while course.phase is :searching(_) {
    course.play(:sniff)
    is_find = course.search.visits.last()?.is_moldy == true
    course.play(:answer(if is_find { :treat } else { :nothing }))
  }
}

pub fn after_first_lesson(seed: u32) -> Course {
  var course = Course(seed)
  course.play(:send_in)
  finish_row(edit course)
  course
}

pub fn after_row(take course: Course, moves: [Move]) -> Course {
  course = after(course, moves)
  finish_row(edit course)
  course
}

// Mabel, who follows blue tape, at the end of her first inspection's row.
pub fn mabel_inspected(guess: Shortcut) -> Course {
  after_row(after_first_lesson(0), [:go_on, :guess(guess)])
}

// Her second morning after a wrong guess, with a row that works on the tape.
pub fn mabel_on_day_two() -> Course {
  moves: List<Move> = [
    :go_on, :clear, :toggle(0, :tape), :toggle(1, :tape), :pack(2, :sealed), :toggle(2, :tape),
    :pack(3, :speck), :toggle(3, :sandwich), :pack(4, :rotten),
  ]
  after(mabel_inspected(:puddle), moves)
}

// The same morning, in a save that's edited so that she trusts tape by 30 and not 76. The first
// crate has tape and the puddle.
pub fn mabel_edited() -> Course {
  text = json.encode(after(mabel_inspected(:puddle), [:go_on]))
  edited = text.replace(`[26,76,18,10,18,10]},"day":2`, `[26,30,18,10,18,10]},"day":2`)
  after(json.decode<Course>(edited), [:clear, :toggle(0, :tape), :toggle(0, :puddle)])
}

// The changes to each day's row in a game that gets Mabel hired.
const mabels_lessons: List<List<Move>> = [
  [],
  [
    :clear, :pack(0, :rotten), :pack(1, :rotten), :toggle(0, :tape), :toggle(1, :tape),
    :toggle(2, :tape), :toggle(3, :tape),
  ],
  [],
  [
    :toggle(0, :tape), :toggle(1, :tape), :toggle(0, :sandwich), :toggle(2, :sandwich),
    :toggle(3, :sandwich),
  ],
  [:toggle(0, :sandwich)],
  [:clear],
  [],
  [
    :toggle(0, :sandwich), :toggle(0, :sticker), :toggle(1, :sandwich), :toggle(1, :sticker),
    :toggle(5, :sticker),
  ],
  [:clear, :pack(0, :rotten)],
]

// That game, once this day's row is laid out. Every guess so far has been right.
pub fn mabel_laid_out(day: Int, seed: u32 = 0) -> Course {
  var course = Course(seed)
  for changes in mabels_lessons[1..day] {
    course = after(after_row(course, [:send_in]), [:go_on])
    guess = course.mind.favorite_shortcut()
    course = after(after_row(course, [:guess(guess)]), [:go_on])
    course = after(course, changes)
  }

  course
}

// Her seventh morning, if a find on day 6 got no treat.
pub fn mabel_let_down(seed: u32 = 0) -> Course {
  moves: List<Move> = [:pack(0, :rotten), :send_in, :sniff, :answer(:nothing)]
  after(after_row(mabel_laid_out(6, seed: seed), moves), [:go_on])
}

// Plays on to the next morning, or to the end. This trainer always blames the blue tape.
pub fn finish_day(edit course: Course) {
  course.play(:send_in)
  while course.phase is not (:planning | :graduated) {
    course.play(:guess(:tape))
    finish_row(edit course)
    course.play(:go_on)
  }
}

// Repeats her old trainer's row for this many days.
pub fn drilled(seed: u32, days: Int) -> Course {
  var course = Course(seed)
  for _ in 0..days { finish_day(edit course) }
  course
}

// Tries out small changes to each day's row, and keeps those that would teach her more.
pub fn coached(seed: u32, days: Int) -> Course {
  var course = Course(seed), rng = random.new(seed)
  for _ in 0..days {
    for _ in 0..150 {
      var trial = copy course
      for _ in 0..3 {
        trial.play(random_edit(edit rng)) catch _ { continue }
      }

      if promise(trial) >= promise(course) { course = trial }
    }

    finish_day(edit course)
  }

  course
}

// Coaches her for up to eight days, and wastes the rest on bare crates, which teach her nothing.
// This stops at the end of her last pallet, just before she's graded.
pub fn neglected_after(seed: u32, days: Int) -> Course {
  var course = coached(seed, days)
  course.play(:clear)
  for _ in days..8 { finish_day(edit course) }
  for move in [Move.send_in, Move.go_on, Move.go_on, Move.go_on] {
    course.play(move)
    finish_row(edit course)
  }

  course
}

// Any move at all, whether or not it's wise, or belongs to the phase.
pub fn random_move(edit rng: random.Rng) -> Move {
  match rng.below(12) {
    0 => :send_in
    1 => :go_on
    2 => :guess(shortcuts[rng.below(5)])
    3 => :answer(:treat)
    4 => :answer(:nothing)
    5..=7 => :sniff
    else => random_edit(edit rng)
  }
}

fn random_edit(edit rng: random.Rng) -> Move {
  place = Place(rng.below(row_size))
  if rng.chance(0.4) {
    :pack(place, Contents.all[rng.below(3)])
  } else {
    :toggle(place, props[rng.below(4)])
  }
}

// The last place counts extra, since a row has only one with which to untrain her.
fn promise(take course: Course) -> Int {
  course.play(:send_in)
  finish_row(edit course)
  mind = course.mind
  3 * mind.trust(:mold) - 2 * mind.trust(:last) - shortcuts.sum(cue => mind.trust(cue))
}
