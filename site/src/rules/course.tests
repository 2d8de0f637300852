import json
import ../helpers/old_saves { first_release_save }
import ../helpers/trainers { after, after_first_lesson, after_row, coached, drilled, finish_day }
import ./diary
import ./tally { Tally }

// Puppy 0 follows blue tape. Her first row has rotten, taped crates in the second and fifth places.
fn begging_puppy() -> Course { after(Course(0), [:send_in, :sniff, :sniff]) }

test "she waits for her answer, and a second answer teaches her nothing more" {
  var course = after(begging_puppy(), [:sniff])
  expect course.is_begging() and course.search.visits.size == 2

  course = after(course, [:answer(:treat), :answer(:treat), :answer(:nothing)])
  expect (course.mind.trust(:mold), course.mind.trust(:tape)) == (18, 68)
}

test "the row can't be changed or left once she's searching it" {
  moves: List<Move> = [:pack(0, :fresh), :toggle(1, :tape), :clear, :send_in, :go_on]
  expect after(begging_puppy(), moves) == begging_puppy()
}

test "a move that needs more supplies than there are is refused" {
  var course = Course(0)
  expect course.play(:pack(0, :speck)) fails Shortage.mold
  expect course.play(:toggle(0, :tape)) fails Shortage.props
}

test "the first inspection exposes her habit, and teaches her nothing" (seed: u32) {
  var course = after(after_first_lesson(seed), [:go_on])
  expect course.phase == :knock

  mind_before = course.mind
  course = after_row(course, [:guess(:puddle)])
  expect course.phase == :reviewing(:inspection(course.puppy.habit, :puddle))
  expect course.search.tally().misses == 2 and course.search.tally().false_alarms > 0
  expect course.mind == mind_before
  expect course.diary[1].was_guessed() == (course.puppy.habit == :puddle)
}

test "the guard spoils her on the night before the fourth lesson" {
  course = drilled(0, 3)
  prop = course.puppy.mishaps[0].prop
  expect course.mind.trust(prop) == course.diary[3].mind.trust(prop) + 56
}

test "a night without the guard leaves her mind as it was" {
  course = drilled(0, each(1, 2, 4, 5, 7, 8))
  expect course.phase == :planning and course.mind == course.diary.last()?.mind
}

test "a course has nine lessons, three inspections and three pallets" (seed: u32) {
  course = drilled(seed, 9)
  expect course.phase == :graduated and course.diary.size == 15
  expect course.diary.count(entry => entry.occasion == :lesson) == 9
  expect course.diary.count(entry => entry.occasion is :shift(_)) == 3
  expect json.try_decode<Course>(json.encode(course)) == course
}

test "repeating her old trainer's row never gets her hired" (seed: u32) {
  expect shift.grade(diary.shift_tally(drilled(seed, 9).diary)) == :office_dog
}

test "with well-designed lessons, a puppy with any habit can be perfect" {
  set_time_limit(120s)
  course = coached(u32(each(0..5)), 9)
  expect diary.shift_tally(course.diary) == Tally { finds: 7, correct_passes: 11 }
}

// Her habit and the guard's two props are all that makes one puppy harder than another. The coach
// searches at random, so it may need a second puppy of the same kind.
test "each of the 36 kinds of puppy can be top dog" {
  set_time_limit(120s)
  var kinds = Set<(Cue, Cue, Cue)>(), won = Set<(Cue, Cue, Cue)>()
  for seed in 0..500 {
    puppy = Puppy(u32(seed))
    kind: (Cue, Cue, Cue) = (puppy.habit, puppy.mishaps[0].prop, puppy.mishaps[1].prop)
    kinds.add(kind)
    if not won.has(kind) and coached(u32(seed), 9).grade() == :top_dog { won.add(kind) }
  }

  expect (kinds.size, won.size) == (36, 36)
}

test "she's graded only at the end, and on all three pallets" {
  expect drilled(2, 8).grade() is none
  expect drilled(2, 9).grade() == :office_dog
}

test "a find that gets no treat is still a find, and she doubts the mold with the rest" {
  var course = after(begging_puppy(), [:answer(:treat), :sniff, :sniff, :sniff])
  expect (course.mind.trust(:mold), course.mind.trust(:tape)) == (18, 68)

  course.play(:answer(:nothing))
  expect (course.mind.trust(:mold), course.mind.trust(:tape)) == (10, 56)
  course.play(:sniff)
  expect course.diary[0].search.tally() == Tally { finds: 2, correct_passes: 4 }
}

test "a save whose logbook has been tampered with can't be read" {
  text = json.encode(drilled(0, 2))
  last_visit =
    `,{"clues":{"smell":"absent","props":[],"is_last":true},"wag":10,"sat":false,"is_moldy":false}`
  (sound, damaged) = each(
    (last_visit, ""),
    (`{"inspection":["tape","tape"]}`, `{"inspection":["puddle","tape"]}`),
    (`"wag":76,`, `"wag":77,`),
    (`"sat":false,`, `"sat":false,"reward":"treat",`),
  )
  expect text.contains(sound) and json.try_decode<Course>(text) is not none
  expect json.try_decode<Course>(text.replace(sound, damaged)) is none
}

test "a game that the first release saved can still be finished" {
  var course = json.decode<Course>(first_release_save.utf8_lossy())
  finish_day(edit course)
  expect diary.shift_tally(course.diary) == Tally { finds: 7, false_alarms: 8, correct_passes: 3 }
}

test "a real save with any digit changed is refused, or can be finished" (pick: u16, digit: u8) {
  set_time_limit(120s)
  var bytes = List<u8>(), digits_at = List<Int>()
  for at, byte in first_release_save {
    bytes.push(byte)
    if byte.is_digit() { digits_at.push(at) }
  }

  bytes[digits_at[pick % digits_at.size]] = '0' + digit % 10
  var course = json.try_decode<Course>(bytes.utf8_lossy()) else {
    expect bytes != first_release_save
    return
  }

  finish_day(edit course)
  score = diary.shift_tally(course.diary)
  expect course.phase == :graduated and score.right() + score.mistakes() == 18
}

test "a save with the wrong day or phase is refused, unless it still leads to a whole course" {
  set_time_limit(120s)
  sound = each(Course(0), begging_puppy(), after_first_lesson(0), drilled(0, 8), drilled(0, 9))
  var phases: List<Phase> = [:planning, :knock, :graduated]
  occasions: List<Occasion> = [
    :lesson, :inspection(:tape, :tape), :shift(-1), :shift(0), :shift(2), :shift(3),
  ]
  for occasion in occasions { phases.extend([:searching(occasion), :reviewing(occasion)]) }

  text = json.encode(sound)
  for day in [-1, 0, 1, 2, 9, 10, 40, Int.max_value()] {
    for phase in phases {
      changed = text.replace(day_and_phase(sound.day, sound.phase), day_and_phase(day, phase))
      var course = json.try_decode<Course>(changed) else {
        expect (day, phase) != (sound.day, sound.phase)
        continue
      }

      expect day == sound.day and course.phase == phase
      for _ in day..=9 { finish_day(edit course) }
      expect course.phase == :graduated and course.diary.size == 15
    }
  }
}

fn day_and_phase(day: Int, phase: Phase) -> Text { "\"day\":{day},\"phase\":{json.encode(phase)}" }
