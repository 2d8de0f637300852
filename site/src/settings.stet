// The player's preferences, which outlast a puppy.
import storage

live hurry = storage.slot("hurry", false)
pub live is_hurried = @hurry.value

pub fn toggle_hurry() { @hurry.set(not @is_hurried) }
