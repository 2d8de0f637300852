// The game that's being played, which is kept in the browser.
import storage
import ./rules/course { Course }

var first_course = Course(random_seed())

live saved = storage.slot("course", @first_course)
pub live current = @saved.value

fn random_seed() -> u32 { u32(Random.below(1_000_000)) }
