// Set games with Mabel, who is puppy 0 and follows blue tape.
import json
import ../rules/course { Course, Move }
import ../rules/cues { Shortcut }
import ./trainers { after, after_first_lesson, after_row }

// The end of her first inspection's row.
pub fn mabel_inspected(guess: Shortcut) -> Course {
  after_row(after_first_lesson(0), [:go_on, :guess(guess)])
}

// Her second morning after a wrong guess, with a row that works on the tape.
pub fn mabel_on_day_two() -> Course {
  moves: List<Move> = [
    :go_on, :clear, :toggle(0, :tape), :toggle(1, :tape), :pack(2, :sealed), :toggle(2, :tape),
    :pack(3, :speck), :toggle(3, :sandwich), :pack(4, :rotten),
  ]
  after(mabel_inspected(:puddle), moves)
}

// The same morning, in a save that's edited so that she trusts tape by 30 and not 76. The first
// crate has tape and the puddle.
pub fn mabel_edited() -> Course {
  text = json.encode(after(mabel_inspected(:puddle), [:go_on]))
  edited = text.replace(`[26,76,18,10,18,10]},"day":2`, `[26,30,18,10,18,10]},"day":2`)
  after(json.decode<Course>(edited), [:clear, :toggle(0, :tape), :toggle(0, :puddle)])
}

// The changes to each day's row in a game that gets Mabel hired.
const mabels_lessons: List<List<Move>> = [
  [],
  [
    :clear, :pack(0, :rotten), :pack(1, :rotten), :toggle(0, :tape), :toggle(1, :tape),
    :toggle(2, :tape), :toggle(3, :tape),
  ],
  [],
  [
    :toggle(0, :tape), :toggle(1, :tape), :toggle(0, :sandwich), :toggle(2, :sandwich),
    :toggle(3, :sandwich),
  ],
  [:toggle(0, :sandwich)],
  [:clear],
  [],
  [
    :toggle(0, :sandwich), :toggle(0, :sticker), :toggle(1, :sandwich), :toggle(1, :sticker),
    :toggle(5, :sticker),
  ],
  [:clear, :pack(0, :rotten)],
]

// That game, once this day's row is laid out. Every guess so far has been right.
pub fn mabel_laid_out(day: Int, seed: u32 = 0) -> Course {
  var course = Course(seed)
  for changes in mabels_lessons[1..day] {
    course = after(after_row(course, [:send_in]), [:go_on])
    guess = course.mind.favorite_shortcut()
    course = after(after_row(course, [:guess(guess)]), [:go_on])
    course = after(course, changes)
  }

  course
}

// Her seventh morning, if a find on day 6 got no treat.
pub fn mabel_let_down(seed: u32 = 0) -> Course {
  moves: List<Move> = [:pack(0, :rotten), :send_in, :sniff, :answer(:nothing)]
  after(after_row(mabel_laid_out(6, seed: seed), moves), [:go_on])
}
