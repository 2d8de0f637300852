// What the page says at each point in the course.
import ../rules/course { Course }
import ../rules/cues { Clues }
import ../rules/puppy { guard_biscuits, lesson_count }
import ./advice
import ./verdict

pub data Line { title: Text, detail: Text }

pub fn line(course: Course) -> Line {
  match course.phase {
    :planning => morning(course)
    :searching(:lesson) => during_lesson(course)
    :knock => Line {
      title: "Knock, knock. Surprise inspection!",
      detail: "“Anyone can pass their own test. I'll try the misleading cue that she trusts most. "
        + "Care to guess which that is?”",
    }
    :searching(:inspection(_, _)) => Line {
      title: "The inspector has brought his own crates.",
      detail: "No treats are allowed, so she learns nothing from these. You can only watch.",
    }
    :reviewing(:inspection(suspect, guess)) => {
      entry = course.diary.last() else panic("a finished row is always in the diary")
      Line {
        title: verdict.finding(entry, suspect),
        detail: verdict.explanation(entry, suspect, guess),
      }
    }
    else => Line { title: score(course), detail: advice.after_lesson(course.search.visits) }
  }
}

fn morning(course: Course) -> Line {
  name = course.puppy.name
  if course.day == 1 {
    Line {
      title: "Meet {name}. Her last trainer swears that she can smell mold.",
      detail: "He left you his usual row. Send her in, and reward her when she sits beside the "
        + "spoiled fruit. You have {lesson_count} lessons before her first real shift.",
    }
  } else if course.puppy.mishap_before(course.day) is not none {
    Line {
      title: "Day {course.day} of {lesson_count}. There are crumbs in her basket…",
      detail: "The night guard confesses to feeding {name} {guard_biscuits} biscuits beside a fresh "
        + "crate. It had one of your props, but he forgets which. Lay out a row that will tell you.",
    }
  } else {
    Line { title: "Day {course.day} of {lesson_count}. Lay out a lesson.", detail: tip(course.day) }
  }
}

table tip(day: Int) -> Str {
  2    => "Keep her shortcut on the mold for now, so that she sits there. Put it on fresh crates too, where it earns her nothing."
  3    => "Will she sit for a rotten crate with nothing else on it? Once she does, mold gets all the credit."
  5    => "Real mold is often just a speck, which smells two thirds as strong. She needs to trust mold by 90 to find one unaided."
  6    => "Weak shortcuts add up. Stack two or three on a fresh crate, and see whether she falls for it."
  8    => "Crates come off the truck taped, wet and stickered, often all at once. Is she ready for that?"
  else => "This is her last lesson. The truck comes tonight."
}

fn during_lesson(course: Course) -> Line {
  name = course.puppy.name
  if course.is_begging() and course.search.visits.last() is some(visit) {
    verdict = if visit.is_moldy { "and it's moldy!" } else { "but it's fresh." }
    return Line {
      title: "{name} sits at crate {course.search.visits.size}, {verdict}",
      detail: "A treat will credit {listed(visit.clues)}. If she gets none, she'll start to doubt.",
    }
  }

  Line {
    title: "{name} is on the case…",
    detail: "Each cue that she notices adds to her wag. If it reaches 60, she sits.",
  }
}

fn score(course: Course) -> Text {
  total = course.search.visits.size
  "{total - course.search.tally().mistakes()} of {total} right."
}

pub fn listed(clues: Clues) -> Text {
  var phrases = clues.cues().map(cue => cue.phrase)
  final = phrases.pop() else return "nothing but bananas"
  if phrases.is_empty() { final } else { "{phrases.join(", ")} and {final}" }
}
