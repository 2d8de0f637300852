import random
import ../helpers/trainers { after, after_row, random_game, random_move }
import ../rules/course { Course, Move }
import ../rules/crates { Contents, Crate, Place }
import ../rules/cues { Clues, Prop, props }
import ../rules/diary { exposed }
import ../rules/evidence { notebook_of }
import ../rules/forecast { outlook, wag_at }
import ../rules/mind { Mind }
import ../rules/tally { Reward }
import ./narration { line }

// She sat if there's a reward. The crate in place 5 has a shortcut, since it's the last.
fn advice_for(contents: Contents, reward: Reward?, place: Place = 5) -> Text {
  clues = Crate { contents }.clues(place)
  after_lesson(
    [Visit { clues, wag: 0, sat: reward is not none, is_moldy: contents.is_moldy, reward }],
    Notebook(),
  )
}

test "the advice fits what happened" {
  expect advice_for(:fresh, :treat).starts_with("You paid her for fresh fruit")
  expect advice_for(:sealed, :treat).starts_with("She can't smell sealed mold")
  expect advice_for(:speck, :nothing).starts_with("She found mold and got nothing")
  expect advice_for(:rotten, none).starts_with("She never sat")
  expect advice_for(:fresh, :nothing).starts_with("Fooling her")
  expect advice_for(:sealed, :nothing).starts_with("Fooling her")
  expect advice_for(:rotten, :treat).starts_with("What a nose!")
  expect advice_for(:rotten, :treat, place: 0).starts_with("Mold got all the credit")
}

test "nobody is told to put the last place on several crates" {
  trusting = Notebook.pinned_to(Mind { levels: [60; 6] })
  expect before_lesson(2, trusting, :last).starts_with("Keep the last crate fresh")
  expect before_lesson(2, trusting, :tape).contains("Put it on fresh crates too")
}

test "after one find with no treat and one with, she isn't said to trust her nose less" {
  var course = Course(0)
  course.play(:send_in)
  for reward in [Reward.nothing, Reward.treat] {
    while not course.is_begging() { course.play(:sniff) }
    course.play(:answer(reward))
  }

  course.play(:sniff)
  expect (Course(0).mind.trust(:mold), course.mind.trust(:mold)) == (10, 18)
  expect not after_lesson(course.search.visits, notebook_of(course))
    .contains("trusts her nose less")
}

// Whether the advice is true of a lesson that took her mind from `was` to `now`.
fn is_true(words: Str, visits: [Visit], was: Mind, now: Mind) -> Bool {
  treated = visits.filter(visit => visit.reward == :treat)
  let_down = visits.filter(visit => visit.reward == :nothing)
  facts: List<(Text, Bool)> = [
    ("That treat credited whatever else", treated.any(visit => not visit.is_moldy)),
    ("That sit counted against her nose", let_down.any(visit => visit.clues.has(:mold))),
    ("can't smell sealed", treated.any(visit => visit.is_moldy and not visit.clues.has(:mold))),
    ("she learned nothing", now == was),
    ("walked past mold", visits.any(visit => visit.outcome() == :miss)),
    ("Fooling her", let_down.any(visit => not visit.clues.has(:mold))),
    ("Mold wasn't the only thing", treated.any(visit => visit.clues.cues().size > 1)),
    ("Mold got all the credit", not treated.is_empty() and now.levels[1..] == was.levels[1..]),
  ]
  facts.any(((phrase, holds)) => words.contains(phrase) and holds)
}

test "however she's trained, the advice after a lesson is true" (seed: u32) {
  var morning = Mind {}
  for course in random_game(seed) {
    if course.phase == :planning { morning = course.mind }
    if course.phase == :reviewing(:lesson) {
      visits = course.search.visits
      words = after_lesson(visits, notebook_of(course))
      expect is_true(words, visits, morning, course.mind)
    }
  }
}

// Her second morning, after her old trainer's row with this answer to each sit, and a right guess.
fn second_morning(seed: u32, reward: Reward) -> Course {
  var course = after(Course(seed), [:send_in])
  while course.phase is :searching(_) { course = after(course, [:sniff, :answer(reward)]) }
  after(after_row(course, [:go_on, :guess(course.puppy.habit)]), [:go_on])
}

fn forecast_after(course: Course, moves: [Move], place: Place) -> (Text, Text) {
  row = after(after(course, [:clear]), moves).layout.row
  wag = wag_at(notebook_of(course), row, place)
  (wag.text(), outlook(wag).label)
}

test "if Mabel had no treats, day 2 says to add more props" {
  course = second_morning(0, :nothing)
  expect course.mind.levels == [10, 36, 10, 10, 10, 10]
  expect not line(course).detail.contains("so that she sits there")
  expect line(course).detail.contains("add more props")
  moves: List<Move> = [
    :pack(0, :rotten), :toggle(0, :tape), :toggle(0, :puddle), :toggle(0, :sticker),
  ]
  expect forecast_after(course, moves, 0) == ("66", "Will sit")
}

test "if Pepper had no treat, day 2 says to put the mold in the last crate" {
  course = second_morning(4, :nothing)
  expect course.mind.levels == [10, 10, 10, 10, 10, 48]
  expect line(course).detail.contains("put the mold in the last crate, with props")
  expect forecast_after(course, [:pack(5, :rotten), :toggle(5, :tape)], 5) == ("68", "Will sit")
}

test "if they had their treats, day 2 has its usual advice" {
  expect line(second_morning(0, :treat)).detail
    == "Keep her shortcut on the mold for now, so that she sits there. Put it on fresh crates too, "
      + "where it earns her nothing."
  expect line(second_morning(4, :treat)).detail
    == "Keep the last crate fresh, so that it earns her nothing. To get her to sit beside mold "
      + "elsewhere, pile props on it for now."
}

test "one more cue isn't promised to earn a sit when none would" {
  moves: List<Move> = [:clear, :pack(0, :speck), :toggle(1, :tape), :send_in]
  course = after_row(Course(0), moves)
  expect course.mind.levels == [10, 48, 10, 10, 10, 10]  // A speck with tape gets a wag of 54.
  expect line(course).detail.starts_with("She walked past mold")
  expect not line(course).detail.contains("Add a cue that she likes")
  expect line(course).detail.ends_with("a rotten last crate with all four props always does.")
}

test "one more cue is still advised when the notebook shows that it would do" {
  course = after_row(Course(0), [
    :clear, :pack(0, :rotten), :toggle(1, :tape), :pack(1, :rotten), :toggle(2, :tape), :send_in,
  ])
  expect line(course).detail.ends_with("Add a cue that she likes, to earn a sit.")
}

// Whether she sits at this crate when it's alone in the row. It fails if the supplies run out.
fn sits_at(morning: Course, crate: Crate, place: Place) -> Bool {
  moves = [Move.clear, Move.pack(place, crate.contents)]
    + crate.props.map(prop => Move.toggle(place, prop))
  after_row(after(morning, moves), [:send_in]).search.visits[place].sat
}

// Her second morning, after any row, any answers and any guess.
fn any_second_morning(seed: u32) -> Course {
  var course = Course(seed), rng = random.new(seed)
  if rng.chance(0.7) { course.play(:clear) }
  for _ in 0..rng.below(20) {
    place = Place(rng.below(6))
    prop = if rng.chance(0.5) {
      Prop.of(course.puppy.habit) else :tape
    } else {
      props[rng.below(4)]
    }

    move: Move = if rng.chance(0.3) {
      :pack(place, Contents.all[rng.below(4)])
    } else {
      :toggle(place, prop)
    }

    course.play(move) catch _ { continue }
  }

  course.play(:send_in)
  while course.day == 1 {
    course.play(random_move(edit rng)) catch _ { continue }
  }

  course
}

test "whatever was done on day 1, day 2's words get her to sit, and are the usual ones if those do" {
  var seen = Set<Text>()
  for seed in 0..600 {
    morning = any_second_morning(u32(seed))
    words = line(morning).detail
    piled = Crate { contents: :rotten, props }
    (usual, usual_crate, other, other_place) = match Prop.of(exposed(morning.diary) else :last) {
      some(prop) => (
        "Keep her shortcut on the mold",
        Crate { contents: :rotten, props: [prop] },
        "add more props",
        0,
      )
      none => ("mold elsewhere, pile props on it", piled, "put the mold in the last crate", 5)
    }

    if sits_at(morning, usual_crate, 0) {
      expect words.contains(usual)
    } else {
      expect not words.contains(usual) and words.contains(other)
      expect sits_at(morning, piled, Place(other_place))
    }

    seen.add(words)
  }

  expect seen.size == 4
}

test "however she's trained, one more cue earns a sit if the advice says so" (seed: u32) {
  for course in random_game(seed) {
    if not line(course).detail.contains("Add a cue that she likes") { continue }
    for visit in course.search.visits.filter(visit => visit.clues.has(:mold) and not visit.sat) {
      with_one_more = props.map(prop => Clues { ..visit.clues, props: visit.clues.props + [prop] })
        + [Clues { ..visit.clues, is_last: true }]
      expect with_one_more.any(clues => course.mind.sits(clues))
    }
  }
}
