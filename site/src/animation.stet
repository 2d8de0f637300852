// Moves her on with the clock. When she has sniffed a crate for long enough, that's a move.
import ./game
import ./scene/motion { Motion }
import ./settings

pub var motion = Motion()

pub fn put_her_in_her_basket() { @motion = Motion() }

pub fn pass_time(seconds: F64) {
  @motion.advance(game.current, if settings.is_hurried { 2.5 * seconds } else { seconds })
  if @motion.has_made_up_her_mind() {
    game.play(:sniff)
    @motion.notice(game.current)
  }
}
