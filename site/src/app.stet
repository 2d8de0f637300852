import widgets/dialog
import widgets/toasts
import widgets/tooltips
import ./game
import ./pinning
import ./rules/diary { shift_tally }
import ./rules/evidence { notebook_of }
import ./sound { BrowserSpeaker, Speaker }
import ./views/logbook { Logbook }
import ./views/masthead { Masthead }
import ./views/packing { Packing }
import ./views/prompt { Prompt }
import ./views/reading { Reading }
import ./views/results { Results, ShiftScore }
import ./views/revelation { Revelation }
import ./views/save_notice { SaveNotice }
import ./views/stage { Stage }
import ./views/unsaved_notice { UnsavedNotice }

with Speaker = BrowserSpeaker {}

// A new puppy erases the old one's logbook, so the trainer has to agree to it.
claim before game.adopt_puppy(_) { dialog.confirm returned true }

view Page() {
  live notebook = notebook_of(game.current)

  <main
    class="light"
    class.pins-picture={pinning.current.picture > 0}
    class.pins-prompt={pinning.current.prompt > 0}
    style.--pinned-picture="{pinning.current.picture}px"
    style.--pinned-prompt="{pinning.current.prompt}px"
    style.--floating="{pinning.current.floating}px"
    on.mount={pinning.follow_sizes()}
  >
    <Masthead course={game.current}/>
    <UnsavedNotice/>
    <section class="warehouse" aria-label="The warehouse">
      if game.has_lost_save { <SaveNotice/> }
      // The picture sticks only as far as the end of this, so it never rides over the prompt.
      <div>
        <Stage/>
        match game.current.phase {
          :planning => <Packing layout={game.current.layout} notebook={@notebook}/>
          :graduated => <ShiftScore tally={shift_tally(game.current.diary)}/>
          else => <Results search={game.current.search}/>
        }
      </div>
      <Prompt course={game.current}/>
    </section>
    <div class="notes">
      if game.current.phase == :graduated {
        <Revelation course={game.current}/>
      } else {
        <Reading notebook={@notebook} is_in_training={game.current.is_in_training()}/>
      }
      <Logbook entries={game.current.diary}/>
    </div>
    <toasts.ToastList/>
    <tooltips.Tooltips/>
  </main>
}
