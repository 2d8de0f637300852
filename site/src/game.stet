// The game that's being played, which is kept in the browser.
import storage
import widgets/dialog
import widgets/toasts
import ./rules/course { Course, Move }
import ./rules/crates { Place }
import ./rules/puppy { Puppy }
import ./scene/floor_plan { crate_x }
import ./scene/motion { Motion }
import ./settings
import ./sound

pub var motion = Motion()
var latest_packed: Place? = none
var first_course = Course(random_seed())

live saved = storage.slot("course", @first_course, on.outside_change: @latest_packed = none)
pub live current = @saved.value

// Whether the puppy that's showing stands in for a save that can't be read.
pub live has_lost_save = @saved.is_unreadable and @saved.found is none

// Each tab makes up a first puppy, and they only agree once one is saved. A save that can't be read
// may be a later version's, so it stays until the first move.
task save_first_puppy {
  if @saved.found is none and not @saved.is_unreadable { @saved.set(@first_course) }
}

fn random_seed() -> u32 { u32(Random.below(1_000_000)) }

pub action start_over() {
  skip if running

  parting = @current.puppy
  is_sure = await dialog.confirm(
    "Start over with a new puppy?",
    detail: "{parting.name} will go to a good home, and her logbook will be erased.",
    accept: "Start over",
    is_destructive: true,
  )
  if is_sure { adopt_puppy(parting) }
}

pub fn adopt_puppy(parting: Puppy) {
  var course = Course(random_seed())

  // A puppy with the same name or habit would feel like the old one.
  while course.puppy.name == parting.name or course.puppy.habit == parting.habit {
    course = Course(random_seed())
  }

  change_save(it => if it.puppy == parting { it = copy course })
  if @current != course { return report_other_tab() }
  @motion = Motion()
  @latest_packed = none
}

fn report_other_tab() {
  toasts.show("The game had moved on in another tab. This is where it stands now.")
}

pub fn center_of_attention() -> F64 {
  if @current.phase == :planning and @latest_packed is some(place) {
    crate_x(place)
  } else {
    @motion.x
  }
}

pub fn play(move: Move) {
  @latest_packed = match move {
    :pack(place, _) | :toggle(place, _) => place
    else => none
  }

  play_without_panning(move)
}

pub fn play_without_panning(move: Move) {
  before = @current
  is_played = play_if_unchanged(move, before) catch shortage {
    toasts.show(match shortage {
      :mold => "There isn't enough mold left. Take some out of another crate."
      :props => "All five props are out. Take one off another crate."
    })

    return
  }

  if not is_played {
    if move != :sniff { report_other_tab() }
  } else if settings.has_sound and sound.for_change(before, @current) is some(noise) {
    sound.play(noise)
  }
}

// A move is meant for the game that the trainer can see, and another tab may have saved a newer
// one.
fn play_if_unchanged(move: Move, shown: Course) -> Bool {
  change_save(it => {
    if it != shown { return false }
    it.play(move)
    true
  })
}

// A save can go bad while the page is open, and the tab then plays on with the game that it has.
fn change_save<R: Owned, E>(make_change: pure fn(edit Course) -> R fails E) -> R fails E {
  was_told = @has_lost_save

  // A tab that was frozen may not have heard.
  @saved.read_again()
  was_unreadable = @saved.is_unreadable
  outcome = @saved.change(make_change)
  if was_unreadable and not @saved.has_failed and not was_told {
    toasts.show("Your saved game couldn't be read, so this one has taken its place.", duration: 0s)
  }

  outcome
}

pub fn pass_time(seconds: F64) {
  @motion.advance(@current, if settings.is_hurried { 2.5 * seconds } else { seconds })
  if @motion.has_made_up_her_mind() {
    play(:sniff)
    @motion.notice(@current)
  }
}
