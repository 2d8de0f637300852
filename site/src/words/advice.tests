import ../rules/course { Course }
import ../rules/crates { Contents, Crate, Place }
import ../rules/tally { Reward }

// She sat if there's a reward. The crate in place 5 has a shortcut, since it's the last.
fn advice_for(contents: Contents, reward: Reward?, place: Place = 5) -> Text {
  clues = Crate { contents }.clues(place)
  after_lesson([
    Visit { clues, wag: 0, sat: reward is not none, is_moldy: contents.is_moldy, reward },
  ])
}

test "the advice fits what happened" {
  expect advice_for(:fresh, :treat).starts_with("You paid her for fresh fruit")
  expect advice_for(:sealed, :treat).starts_with("She can't smell sealed mold")
  expect advice_for(:speck, :nothing).starts_with("She found mold and got nothing")
  expect advice_for(:rotten, none).starts_with("She never sat")
  expect advice_for(:fresh, :nothing).starts_with("Fooling her")
  expect advice_for(:sealed, :nothing).starts_with("Fooling her")
  expect advice_for(:rotten, :treat).starts_with("What a nose!")
  expect advice_for(:rotten, :treat, place: 0).starts_with("Mold got all the credit")
}

test "nobody is told to put the last place on several crates" {
  expect before_lesson(2, :last).starts_with("Keep the last crate fresh")
  expect before_lesson(2, :tape).contains("Put it on fresh crates too")
}

test "after one find with no treat and one with, she isn't said to trust her nose less" {
  var course = Course(0)
  course.play(:send_in)
  for reward in [Reward.nothing, Reward.treat] {
    while not course.is_begging() { course.play(:sniff) }
    course.play(:answer(reward))
  }

  course.play(:sniff)
  expect (Course(0).mind.trust(:mold), course.mind.trust(:mold)) == (10, 18)
  expect not after_lesson(course.search.visits).contains("trusts her nose less")
}
