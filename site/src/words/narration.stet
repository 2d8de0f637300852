// What the page says at each point in the course.
import ../rules/course { Course }
import ../rules/cues { Clues }
import ../rules/diary { exposed, shift_tally }
import ../rules/evidence { look_alike, notebook_keeps_her_secrets, notebook_of }
import ../rules/mind { wag_to_sit }
import ../rules/puppy { guard_biscuits, lesson_count }
import ../rules/shift { grade, most_mistakes_to_hire, pallet_count }
import ../rules/tally { Tally }
import ./advice
import ./verdict

pub data Line { title: Text, detail: Text }

pub fn line(course: Course) -> Line {
  claim never panics

  match course.phase {
    :planning => morning(course)
    :searching(:lesson) => during_lesson(course)
    :knock => Line {
      title: "Knock, knock. Surprise inspection!",
      detail: "“Anyone can pass their own test. I'll try the misleading cue that she trusts most. "
        + "Guess which that is, and if you're right, I'll show you my clipboard.”",
    }
    :searching(:inspection(_, _)) => Line {
      title: "The inspector has brought his own crates.",
      detail: "No treats are allowed, so she learns nothing from these. You can only watch.",
    }
    :reviewing(:inspection(suspect, guess)) => {
      entry = course.diary.last() else panic("a finished row is always in the diary")
      Line {
        title: verdict.finding(entry, suspect),
        detail: verdict.explanation(entry, suspect, guess),
      }
    }
    :reviewing(:lesson) => Line {
      title: score(course.search.tally()),
      detail: advice.after_lesson(course.search.visits, notebook_of(course)),
    }
    :searching(:shift(pallet)) => Line {
      title: "Her first real shift. Pallet {pallet + 1} of {pallet_count}.",
      detail: "These came straight off the truck, and nobody knows what's in them.",
    }
    :reviewing(:shift(pallet)) => Line {
      title: "Pallet {pallet + 1}: {score(course.search.tally())}",
      detail: "She has made {shift_tally(course.diary).mistakes().with_noun("mistake", "mistakes")} "
        + "tonight. The warehouse hires a dog who makes no more than {most_mistakes_to_hire}.",
    }
    :graduated => ending(course)
  }
}

// Two games that look alike to the trainer get the same advice, on day 2 and after any lesson.
pub proof fn advice_keeps_her_secrets(one: Course, other: Course) {
  require look_alike(one, other)
  require one.phase == :reviewing(:lesson) or (one.phase == :planning and one.day == 2)
  claim line(one).detail == line(other).detail

  notebook_keeps_her_secrets(one, other)
  prove identical(notebook_of(one), notebook_of(other))
  prove identical(one.search.visits, other.search.visits)
  prove if one.phase == :planning {
    one.diary.size == 2 and exposed(one.diary) == exposed(other.diary)
  }
}

fn ending(course: Course) -> Line {
  tally = shift_tally(course.diary)
  Line { title: "{grade(tally).title}: {score(tally)}", detail: grade(tally).remark }
}

fn morning(course: Course) -> Line {
  name = course.puppy.name
  if course.day == 1 {
    Line {
      title: "Meet {name}. Her last trainer swears that she can smell mold.",
      detail: "He left you his usual row. Send her in, and reward her when she sits beside the "
        + "spoiled fruit. You have {lesson_count} lessons before her first real shift.",
    }
  } else if course.puppy.mishap_before(course.day) is not none {
    Line {
      title: "Day {course.day} of {lesson_count}. There are crumbs in her basket…",
      detail: "The night guard confesses to feeding {name} {guard_biscuits} biscuits beside a fresh "
        + "crate. It had one of your props, but he forgets which. Lay out a row that will tell you.",
    }
  } else {
    Line {
      title: "Day {course.day} of {lesson_count}. Lay out a lesson.",
      detail: advice.before_lesson(course.day, notebook_of(course), exposed(course.diary)),
    }
  }
}

fn during_lesson(course: Course) -> Line {
  name = course.puppy.name
  if course.is_begging() and course.search.visits.last() is some(visit) {
    verdict = if visit.is_moldy { "and it's moldy!" } else { "but it's fresh." }
    return Line {
      title: "{name} sits at crate {course.search.visits.size}, {verdict}",
      detail: "A treat will credit {listed(visit.clues)}. If she gets none, she'll start to doubt.",
    }
  }

  Line {
    title: "{name} is on the case…",
    detail: "Each cue that she notices adds to her wag. If it reaches {wag_to_sit}, she sits.",
  }
}

fn score(tally: Tally) -> Text {
  "{tally.right()} of {tally.right() + tally.mistakes()} right."
}

pub fn listed(clues: Clues) -> Text {
  var phrases = clues.cues().map(cue => {
    if cue == :mold and clues.smell == :faint { "a faint whiff of mold" } else { cue.phrase }
  })

  final = phrases.pop() else return "nothing but bananas"
  if phrases.is_empty() { final } else { "{phrases.join(", ")} and {final}" }
}
