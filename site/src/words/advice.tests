import random
import ../rules/course { Course }
import ../rules/crates { Contents, Crate, Place }
import ../rules/mind { Mind }
import ../rules/tally { Reward }
import ../rules/trainers { random_move }

// She sat if there's a reward. The crate in place 5 has a shortcut, since it's the last.
fn advice_for(contents: Contents, reward: Reward?, place: Place = 5) -> Text {
  clues = Crate { contents }.clues(place)
  after_lesson([
    Visit { clues, wag: 0, sat: reward is not none, is_moldy: contents.is_moldy, reward },
  ])
}

test "the advice fits what happened" {
  expect advice_for(:fresh, :treat).starts_with("You paid her for fresh fruit")
  expect advice_for(:sealed, :treat).starts_with("She can't smell sealed mold")
  expect advice_for(:speck, :nothing).starts_with("She found mold and got nothing")
  expect advice_for(:rotten, none).starts_with("She never sat")
  expect advice_for(:fresh, :nothing).starts_with("Fooling her")
  expect advice_for(:sealed, :nothing).starts_with("Fooling her")
  expect advice_for(:rotten, :treat).starts_with("What a nose!")
  expect advice_for(:rotten, :treat, place: 0).starts_with("Mold got all the credit")
}

test "nobody is told to put the last place on several crates" {
  expect before_lesson(2, :last).starts_with("Keep the last crate fresh")
  expect before_lesson(2, :tape).contains("Put it on fresh crates too")
}

test "after one find with no treat and one with, she isn't said to trust her nose less" {
  var course = Course(0)
  course.play(:send_in)
  for reward in [Reward.nothing, Reward.treat] {
    while not course.is_begging() { course.play(:sniff) }
    course.play(:answer(reward))
  }

  course.play(:sniff)
  expect (Course(0).mind.trust(:mold), course.mind.trust(:mold)) == (10, 18)
  expect not after_lesson(course.search.visits).contains("trusts her nose less")
}

// Whether the advice is true of a lesson that took her mind from `was` to `now`.
fn is_true(words: Str, visits: [Visit], was: Mind, now: Mind) -> Bool {
  treated = visits.filter(visit => visit.reward == :treat)
  let_down = visits.filter(visit => visit.reward == :nothing)
  facts: List<(Text, Bool)> = [
    ("That treat credited whatever else", treated.any(visit => not visit.is_moldy)),
    ("That sit counted against her nose", let_down.any(visit => visit.clues.has(:mold))),
    ("can't smell sealed", treated.any(visit => visit.is_moldy and not visit.clues.has(:mold))),
    ("she learned nothing", now == was),
    ("walked past mold", visits.any(visit => visit.outcome() == :miss)),
    ("Fooling her", let_down.any(visit => not visit.clues.has(:mold))),
    ("Mold wasn't the only thing", treated.any(visit => visit.clues.cues().size > 1)),
    ("Mold got all the credit", not treated.is_empty() and now.levels[1..] == was.levels[1..]),
  ]
  facts.any(((phrase, holds)) => words.contains(phrase) and holds)
}

test "however she's trained, the advice after a lesson is true" (seed: u32) {
  var course = Course(seed), rng = random.new(seed), morning = Mind {}
  while course.phase != :graduated {
    if course.phase == :planning { morning = course.mind }
    course.play(random_move(edit rng)) catch _ { continue }
    if course.phase == :reviewing(:lesson) {
      visits = course.search.visits
      words = after_lesson(visits)
      expect is_true(words, visits, morning, course.mind)
    }
  }
}
