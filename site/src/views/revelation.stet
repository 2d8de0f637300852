// What was in her head all along.
import ../rules/course { Course }
import ../rules/cues { Cue }
import ../rules/history { Snapshot }
import ../rules/mind { Mind, least_trust, most_trust, wag_to_sit }
import ../rules/notebook { Notebook }
import ../rules/puppy { lesson_count }
import ../scene/emblems
import ./notebook_card { Bars }
import ./spacing { spread }

pub view Revelation(course: Course) {
  live taught = course.puppy.mishaps.map(mishap => mishap.prop.phrase).join(", and then ")

  <section class="note">
    <h2>"What she trusts"</h2>
    <p>"This is what she had in mind on her shift."</p>
    <Bars notebook={Notebook.pinned_to(course.mind)}/>
  </section>
  <section class="note story">
    <h2>"What {course.puppy.name} learned"</h2>
    <p>
      "She came to you following {course.puppy.habit.phrase}. "
      "The guard taught her to sit for {@taught}. "
      "You named her favorite shortcut at {course.diary.count(entry => entry.was_guessed())} "
      "of {course.puppy.inspection_days.size} inspections."
    </p>
    <Chart course={course}/>
    <p>"Lines that run together are drawn side by side."</p>
  </section>
}

const line_gap = 4
const label_gap = 16

// The chart stretches to any width, but keeps its height, so a phone has the same lines and
// letters.
fn chart_x(days: F64) -> F64 { 70.0 * days }
fn percent_across(days: F64) -> F64 { 100.0 * days / F64(lesson_count) }
fn chart_y(trust: Int) -> Int { 226 - 2 * trust }

fn spread_y(mind: Mind, cue: Cue, gap: Int) -> Int {
  spread(mind.levels.map(trust => chart_y(trust)), gap, 10, 226)[Int(cue)]
}

fn points(snapshots: [Snapshot], cue: Cue) -> Text {
  snapshots.map(at => "{chart_x(at.days).to_fixed(0)},{spread_y(at.mind, cue, line_gap)}").join(" ")
}

view Chart(course: Course) {
  live snapshots = history.snapshots(course)

  <div class="chart" role="img" aria-label="Her trust in each cue, lesson by lesson">
    <svg>
      for mishap in course.puppy.mishaps key mishap.day {
        night = F64(mishap.day - 1)
        <rect
          x="{percent_across(night)}%"
          y="20"
          width="{percent_across(0.5)}%"
          height="192"
          fill="#ece8f5"
        />
        <text x="{percent_across(night + 0.25)}%" y="11" text-anchor="middle">"Night guard"</text>
      }
      for trust in [least_trust, wag_to_sit, most_trust] {
        <line x1="0" x2="100%" y1={chart_y(trust)} y2={chart_y(trust)}/>
        <text x="-6" y={chart_y(trust) + 4} text-anchor="end">{trust}</text>
      }
      <text x="-6" y="232" text-anchor="end">"Day"</text>
      for day in 1..=lesson_count {
        <text x="{percent_across(F64(day))}%" y="232" text-anchor="middle">{day}</text>
      }
      <svg viewBox="0 0 630 236" preserveAspectRatio="none">
        for cue in Cue.all {
          <polyline
            class="cue-{cue.name}"
            points={points(@snapshots, cue)}
            stroke={emblems.color(cue)}
          />
        }
      </svg>
    </svg>
    if @snapshots.last() is some(final) { <Labels mind={final.mind}/> }
  </div>
}

// A thread joins the end of each line to its name.
view Labels(mind: Mind) {
  <svg class="labels">
    for cue in Cue.all {
      (line_y, label_y) = (spread_y(mind, cue, line_gap), spread_y(mind, cue, label_gap))
      <path d="M2 {line_y}L16 {label_y}h4" stroke={emblems.color(cue)}/>
      <text x="23" y={label_y + 4}>{cue.label}</text>
    }
  </svg>
}
