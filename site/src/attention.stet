// What the camera is aimed at: the crate that the trainer has just packed, or else the dog.
import ./rules/course { Course, Move }
import ./rules/crates { Place }
import ./scene/floor_plan { crate_x }
import ./scene/motion { Motion }

var latest_packed: Place? = none

pub fn follow(move: Move) {
  @latest_packed = match move {
    :pack(place, _) | :toggle(place, _) => place
    else => none
  }
}

pub fn return_to_her() { @latest_packed = none }

pub fn center(course: Course, motion: Motion) -> F64 {
  if course.phase == :planning and @latest_packed is some(place) {
    crate_x(place)
  } else {
    motion.x
  }
}
