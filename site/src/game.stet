// The game that's being played, and how a move is made in it.
import widgets/toasts
import ./attention
import ./rules/course { Move }
import ./saving/slot
import ./saving/tabs
import ./settings
import ./sound

pub live current = slot.course

pub fn play(move: Move) {
  attention.follow(move)
  play_without_panning(move)
}

pub fn play_without_panning(move: Move) {
  before = @current
  is_played = tabs.play(move, before) catch shortage {
    toasts.show(match shortage {
      :mold => "There isn't enough mold left. Take some out of another crate."
      :props => "All five props are out. Take one off another crate."
    })

    return
  }

  if is_played and settings.has_sound and sound.for_change(before, @current) is some(noise) {
    sound.play(noise)
  }
}
