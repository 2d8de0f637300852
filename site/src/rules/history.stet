// How her mind changed over the course, which is revealed at the end.
import ./course { Course }
import ./mind { Mind }

// A lesson ends at a whole number of days, and the guard's visits come halfway between two.
pub data Snapshot { days: F64, mind: Mind }

pub fn snapshots(course: Course) -> List<Snapshot> {
  claim never panics

  var mind = course.puppy.first_mind()
  var taken: List<Snapshot> = [Snapshot { days: 0.0, mind }]
  for entry in course.diary {
    if entry.occasion != :lesson { continue }
    if course.puppy.mishap_before(entry.day) is some(mishap) {
      mishap.spoil(edit mind)
      taken.push(Snapshot { days: F64(entry.day) - 0.5, mind })
    }

    mind = entry.mind
    taken.push(Snapshot { days: F64(entry.day), mind })
  }

  taken
}
