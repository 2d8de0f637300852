import widgets/dialog
import widgets/toasts
import widgets/tooltips
import ./game
import ./rules/diary { shift_tally }
import ./rules/evidence { notebook_of }
import ./saving/slot
import ./saving/tabs
import ./saving/unreadable_notice { UnreadableNotice }
import ./saving/unwritable_notice { UnwritableNotice }
import ./sight/frame { Frame }
import ./sound { BrowserSpeaker, Speaker }
import ./views/logbook { Logbook }
import ./views/masthead { Masthead }
import ./views/packing { Packing }
import ./views/prompt { Prompt }
import ./views/notebook_card { NotebookCard }
import ./views/results { Results, ShiftScore }
import ./views/revelation { Revelation }
import ./views/stage { Stage }
import ./words/narration

with Speaker = BrowserSpeaker {}

// A new puppy erases the old one's logbook, so the trainer has to agree to it.
claim before tabs.replace_puppy(_, _) { dialog.confirm returned true }

view Page() {
  live notebook = notebook_of(game.current)
  live line = narration.line(game.current)

  <Frame class="light" line={@line}>
    <Masthead course={game.current}/>
    <UnwritableNotice/>
    <section class="warehouse" aria-label="The warehouse">
      if slot.has_unreadable_save { <UnreadableNotice/> }
      // The picture sticks only as far as the end of this, so it never rides over the prompt.
      <div>
        <Stage/>
        match game.current.phase {
          :planning => <Packing layout={game.current.layout} notebook={@notebook}/>
          :graduated => <ShiftScore tally={shift_tally(game.current.diary)}/>
          else => <Results search={game.current.search}/>
        }
      </div>
      <Prompt course={game.current} line={@line}/>
    </section>
    <div class="notes">
      if game.current.phase == :graduated {
        <Revelation course={game.current}/>
      } else {
        <NotebookCard notebook={@notebook} is_in_training={game.current.is_in_training()}/>
      }
      <Logbook entries={game.current.diary}/>
    </div>
    <toasts.ToastList/>
    <tooltips.Tooltips/>
  </Frame>
}
