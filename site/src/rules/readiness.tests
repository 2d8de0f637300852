import random
import ../helpers/mabel { mabel_inspected, mabel_laid_out, mabel_let_down }
import ../helpers/notebooks { between, ranges_in }
import ../helpers/trainers { after, after_row, random_game }
import ./course { Course }
import ./cues { Cue }
import ./evidence { notebook_of }

fn ranges_and_grade(course: Course) -> Text {
  "{ranges_in(course)}: {readiness_of(notebook_of(course)).text()}"
}

fn after_lesson(day: Int) -> Course { after_row(mabel_laid_out(day), [:send_in]) }

test "the words leave out no grade between the worst and the best" {
  texts = Grade.all.flat_map(
    worst => Grade.all[..Int(worst) + 1].map(best => Readiness { worst, best }.text())
  )
  expect texts == [
    "Top dog", "Hired or Top dog", "Hired", "anywhere from On probation to Top dog",
    "On probation or Hired", "On probation", "anywhere from Office dog to Top dog",
    "anywhere from Office dog to Hired", "Office dog or On probation", "Office dog",
  ]
}

test "on her first morning, no grade is ruled out" {
  expect readiness_of(notebook_of(Course(0))).text() == "anywhere from Office dog to Top dog"
}

test "her first inspection settles her grade, with or without the clipboard" {
  expect ranges_and_grade(mabel_inspected(:tape)) == "26 76 18 10 18 10: Office dog"
  expect ranges_and_grade(mabel_inspected(:puddle)) == "26 76 18–68 10 18–68 10: Office dog"
}

test "after her second inspection, she'd be on probation" {
  inspected = after_row(after_lesson(4), [:go_on, :guess(:sandwich)])
  expect ranges_and_grade(inspected) == "74 36 58 10 18 10: On probation"
}

test "one answer on day 5 would get her hired" {
  waiting =
    after(mabel_laid_out(5), [:send_in, :sniff, :answer(:treat), :sniff, :answer(:treat), :sniff])
  expect ranges_and_grade(waiting) == "90 36 58 10 18 10: On probation"
  expect ranges_and_grade(after(waiting, [:answer(:nothing)])) == "90 24 46 10 18 10: Hired"
  expect ranges_and_grade(after_lesson(5)) == "90 12 34 10 18 10: Hired"
}

test "the guard counts only once he has been, and what he did stays a secret until it's measured" {
  expect ranges_and_grade(after_lesson(6)) == "90 12 34 10 18 10: Hired"
  expect ranges_and_grade(mabel_laid_out(7))
    == "90 12–68 34–90 10–66 18–74 10: anywhere from Office dog to Hired"
  inspected = after_row(after_lesson(7), [:go_on, :guess(:sticker)])
  expect ranges_and_grade(inspected) == "90 12 34 10 74 10: On probation"
}

test "a row that will make her top dog counts only as it's answered" {
  var course = mabel_laid_out(8)
  expect ranges_and_grade(course) == "90 12 34 10 74 10: On probation"
  course.play(:send_in)
  for _ in 0..6 { course = after(course, [:answer(:nothing), :sniff]) }
  expect course.is_begging() and ranges_and_grade(course) == "90 12 10 10 50 10: On probation"
  expect ranges_and_grade(after(course, [:answer(:nothing)])) == "90 12 10 10 38 10: Top dog"
}

test "a find with no treat costs her a grade" {
  let_down = after(mabel_laid_out(9), [:send_in, :sniff, :answer(:nothing)])
  expect ranges_and_grade(let_down) == "78 12 10 10 38 10: Hired"
}

// She misses the taped speck if tape is under 20, and from 50 it fools her three times.
test "her best grade can lie in the middle of a range" {
  notebook = between([60, 10, 10, 10, 10, 10], [60, 55, 10, 10, 10, 10])
  expect mistakes_of(notebook.bottoms) == 3 and mistakes_of(notebook.tops) == 5
  expect readiness_of(notebook).text() == "On probation or Hired"
}

// A prop that's trusted enough to make up for her nose costs more false alarms than it saves
// misses.
test "a dog with no nose is an office dog, whatever else she trusts" {
  notebook = between([10; 6], [10, 100, 100, 100, 100, 100])
  expect readiness_of(notebook).text() == "Office dog"
}

test "it gives the grades that trying every mind in the ranges would" (seed: u32) {
  var rng = random.new(seed)
  var minds: List<Mind> = [Mind {}]
  for cue in Cue.all {
    bottom = rng.between(10, if cue == :mold { 98 } else { 35 })
    var wider = List<Mind>()
    for trust in bottom..=bottom + 2 {
      for edit mind in minds { mind.levels[Int(cue)] = trust }
      wider.extend(minds)
    }

    minds = wider
  }

  counts = minds.map(mistakes_of).sorted()
  expect readiness_of(between(minds[0].levels, minds[minds.size - 1].levels))
    == Readiness { worst: grade_for(counts[counts.size - 1]), best: grade_for(counts[0]) }
}

test "however she's trained, her real grade is among those given" (seed: u32) {
  set_time_limit(120s)
  var notebook = Notebook(), readiness = readiness_of(Notebook())
  for course in random_game(seed) {
    if notebook_of(course) != notebook {
      notebook = notebook_of(course)
      readiness = readiness_of(notebook)
    }

    expect Int(readiness.best) <= Int(grade_for(mistakes_of(course.mind))) <= Int(readiness.worst)
  }
}

// These two Mabels differ only in the guard's second prop, which is the sticker or the puddle.
test "two dogs who have looked alike get the same line, though their grades would differ" {
  (seed, grade) = each((u32(0), Grade.probation), (u32(1400), Grade.office_dog))
  course = mabel_let_down(seed: seed)
  expect grade_for(mistakes_of(course.mind)) == grade
  expect ranges_and_grade(course) == "78 12–68 34–90 10–66 18–74 10: Office dog or On probation"
}
