// A few sounds, made from plain tones.
import browser
import ./rules/course { Course }

pub type Sound = bark | treat | whine | knock | fanfare

// A tone that slides from one pitch to another. Times are in seconds.
data Note { start: F64, length: F64, from: F64, to: F64 }

var audio: AudioContext? = none

// Until the first click or key press, a browser holds sounds back, and then plays them all at once.
pub fn play(sound: Sound) {
  is_held_back =
    window.supports("UserActivation") and not window.navigator.user_activation.has_been_active
  if not is_held_back { Speaker.play(sound) }
}

pub fn for_change(before: Course, after: Course) -> Sound? {
  if after.phase != before.phase and after.phase == :knock { return :knock }
  if after.phase != before.phase and after.phase == :graduated { return :fanfare }
  if after.search.visits == before.search.visits { return none }

  visit = try after.search.visits.last()
  match visit.reward {
    some(:treat) => :treat
    some(:nothing) => :whine
    none => if visit.sat { :bark } else { none }
  }
}

fn note(start: F64, length: F64, from: F64, to: F64) -> Note { Note { start, length, from, to } }

fn notes(sound: Sound) -> List<Note> {
  match sound {
    :bark => [note(0, 0.12, 520, 260), note(0.17, 0.16, 580, 240)]
    :treat => [note(0.35, 0.2, 784, 784), note(0.45, 0.4, 1047, 1047)]
    :whine => [note(0, 0.5, 740, 480)]
    :knock => [note(0, 0.1, 190, 70), note(0.2, 0.1, 190, 70)]
    :fanfare => [note(0, 0.3, 523, 523), note(0.15, 0.3, 659, 659), note(0.3, 0.9, 784, 784)]
  }
}

// This is a port so that a test can listen.
pub port Speaker {
  play(sound: Sound)
}

pub data BrowserSpeaker {}

pub BrowserSpeaker is Speaker {
  fn play(self, sound: Sound) { play_notes(sound) }
}

fn play_notes(sound: Sound) {
  if @audio is none and window.supports("AudioContext") { @audio = AudioContext() }
  context = @audio else return
  for part in notes(sound) { play_note(context, part) }
}

fn play_note(context: AudioContext, part: Note) {
  start = context.current_time + part.start
  end = start + part.length
  tone = OscillatorNode(context, type: :triangle)
  tone.frequency.set_value_at_time(part.from, start)
  tone.frequency.exponential_ramp_to_value_at_time(part.to, end)
  volume = GainNode(context)
  volume.gain.set_value_at_time(0.2, start)
  volume.gain.exponential_ramp_to_value_at_time(0.002, end)
  tone.connect(volume)
  volume.connect(context.destination)
  tone.start(start)
  tone.stop(end)
}
