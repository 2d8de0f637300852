// Keeps the game in the browser's storage. A save can go wrong in two ways, and each has its
// notice: it's unreadable if what's there isn't a game, and unwritable if storage is full or
// blocked.
import storage
import widgets/toasts
import ../attention
import ../rules/course { Course }

var first_course = random_course()

live saved = storage.slot("course", @first_course, on.outside_change: attention.return_to_her())

// If a change couldn't be written, this still has it.
pub live course = @saved.value

// Whether the puppy that's showing stands in for a save that can't be read.
pub live has_unreadable_save = @saved.is_unreadable and @saved.found is none

pub fn random_course() -> Course { Course(u32(Random.below(1_000_000))) }

// Each tab makes up a first puppy, and they only agree once one is saved. A save that can't be read
// may be a later version's, so it stays until the first move.
task save_first_puppy {
  if @saved.found is none and not @saved.is_unreadable { @saved.set(@first_course) }
}

// Changes the newest game, which may be another tab's. A save can go bad while the page is open,
// and the tab then plays on with the game that it has.
internal fn change<R: Owned, E>(make_change: pure fn(edit Course) -> R fails E) -> R fails E {
  was_told = @has_unreadable_save

  // A tab that was frozen may not have heard.
  @saved.read_again()
  was_unreadable = @saved.is_unreadable
  outcome = @saved.change(make_change)
  if was_unreadable and not @saved.has_failed and not was_told {
    toasts.show("Your saved game couldn't be read, so this one has taken its place.", duration: 0s)
  }

  outcome
}
