// The player's preferences, which outlast a puppy.
import storage

live hurry = storage.slot("hurry", false)
pub live is_hurried = @hurry.value

pub fn toggle_hurry() { @hurry.set(not @is_hurried) }

live sound = storage.slot("sound", true)
pub live has_sound = @sound.value

pub fn toggle_sound() { @sound.set(not @has_sound) }
