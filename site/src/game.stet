// The game that's being played, which is kept in the browser.
import storage
import widgets/dialog
import widgets/toasts
import ./rules/course { Course, Move }
import ./rules/crates { Place }
import ./scene/floor_plan { crate_x }
import ./scene/motion { Motion }
import ./settings
import ./sound

pub var motion = Motion()
var latest_packed: Place? = none
var first_course = Course(random_seed())

live saved = storage.slot("course", @first_course)
pub live current = @saved.value

fn random_seed() -> u32 { u32(Random.below(1_000_000)) }

pub action start_over() {
  skip if running

  is_sure = await dialog.confirm(
    "Start over with a new puppy?",
    detail: "{@current.puppy.name} will go to a good home, and her logbook will be erased.",
    accept: "Start over",
    is_destructive: true,
  )
  if is_sure { adopt_puppy() }
}

pub fn adopt_puppy() {
  var course = Course(random_seed())

  // A puppy with the same name or habit would feel like the old one.
  while course.puppy.name == @current.puppy.name or course.puppy.habit == @current.puppy.habit {
    course = Course(random_seed())
  }

  @saved.set(course)
  @motion = Motion()
}

pub fn center_of_attention() -> F64 {
  if @current.phase == :planning and @latest_packed is some(place) {
    crate_x(place)
  } else {
    @motion.x
  }
}

pub fn play(move: Move) {
  @latest_packed = match move {
    :pack(place, _) | :toggle(place, _) => place
    else => none
  }

  before = @current
  apply(move)
  if settings.has_sound and sound.for_change(before, @current) is some(noise) { sound.play(noise) }
}

fn apply(move: Move) {
  @saved.change(it => it.play(move)) catch shortage {
    toasts.show(match shortage {
      :mold => "There isn't enough mold left. Take some out of another crate."
      :props => "All five props are out. Take one off another crate."
    })
  }
}

pub fn pass_time(seconds: F64) {
  @motion.advance(@current, if settings.is_hurried { 2.5 * seconds } else { seconds })
  if @motion.has_made_up_her_mind() {
    play(:sniff)
    @motion.notice(@current)
  }
}
