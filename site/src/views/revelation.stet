// What was in her head all along.
import ../rules/course { Course }
import ../rules/cues { Cue }
import ../rules/history { Snapshot }
import ../rules/mind { least_trust, most_trust, wag_to_sit }
import ../rules/notebook { Notebook }
import ../rules/puppy { lesson_count }
import ../scene/emblems
import ./reading { Bars }

pub view Revelation(course: Course) {
  live taught = course.puppy.mishaps.map(mishap => mishap.prop.phrase).join(", and then ")

  <section class="note">
    <h2>"What she trusts"</h2>
    <p>"This is what she had in mind on her shift."</p>
    <Bars notebook={Notebook.pinned_to(course.mind)}/>
  </section>
  <section class="note story">
    <h2>"What {course.puppy.name} learned"</h2>
    <p>
      "She came to you following {course.puppy.habit.phrase}. "
      "The guard taught her to sit for {@taught}. "
      "You named her favorite shortcut at {course.diary.count(entry => entry.was_guessed())} "
      "of {course.puppy.inspection_days.size} inspections."
    </p>
    <Chart course={course}/>
  </section>
}

fn chart_x(days: F64) -> F64 { 40.0 + 70.0 * days }
fn chart_y(trust: Int) -> Int { 226 - 2 * trust }

fn points(snapshots: [Snapshot], cue: Cue) -> Text {
  snapshots.map(at => "{chart_x(at.days).to_fixed(0)},{chart_y(at.mind.trust(cue))}").join(" ")
}

view Chart(course: Course) {
  live snapshots = history.snapshots(course)

  <svg viewBox="0 0 700 236" role="img" aria-label="Her trust in each cue, lesson by lesson">
    for mishap in course.puppy.mishaps key mishap.day {
      left = chart_x(F64(mishap.day - 1))
      <rect x={left} y="20" width="35" height="192" fill="#ece8f5"/>
      <text x={left + 17.0} y="13" text-anchor="middle">"Night guard"</text>
    }
    for trust in [least_trust, wag_to_sit, most_trust] {
      <line x1="40" x2="670" y1={chart_y(trust)} y2={chart_y(trust)}/>
      <text x="32" y={chart_y(trust) + 4} text-anchor="end">{trust}</text>
    }
    for day in 1..=lesson_count {
      <text x={chart_x(F64(day))} y="230" text-anchor="middle">"Day {day}"</text>
    }
    for cue in Cue.all.reversed() {
      <polyline
        class="cue-{cue.name}"
        points={points(@snapshots, cue)}
        stroke={emblems.color(cue)}
      />
    }
  </svg>
}
