// Keeps things in sight. It pins the picture and the prompt where there's room, and does all of the
// page's scrolling.
import browser
import ../game
import ../saving/slot
import ../words/narration { Line }
import ./room { Pins, Sizes, pins_for }

// The prompt is pinned even before it's measured, so that its focus doesn't scroll the page.
var pins = Pins { prompt: :pinned(0) }

// These can lie over a control.
const covers = "#picture, #prompt, #unwritable-notice, .toasts"

// `line` is what the prompt says.
pub view Frame(line: Line, children: view(), ...main) {
  task show_unreadable_notice {
    run while slot.has_unreadable_save

    await scroll_is_restored()
    await show("#unreadable-notice")
  }

  // In a small window, the trainer may have scrolled past the picture to pack the crates. Or a
  // taller prompt may have unpinned it.
  task show_her_search {
    run while game.current.phase is :searching(_)
    restart on @pins.picture

    await show("#picture")
  }

  task show_new_prompt {
    restart on line

    await scroll_is_restored()
    if foremost() != :prompt { return }
    await show("#prompt")

    // If the window can't show both, the control with the focus comes first.
    show_focus()
  }

  <main
    class.pins-picture={@pins.picture != :scrolls}
    class.pins-prompt={@pins.prompt != :scrolls}
    style.--pinned-picture="{@pins.picture.cover()}px"
    style.--pinned-prompt="{@pins.prompt.cover()}px"
    style.--floating="{@pins.floating}px"
    on.mount={follow_sizes()}
    ...
  >
    children()
  </main>
}

// Each of these has a task above that scrolls to it.
type Subject = unreadable_notice | picture | prompt

// What gets scrolled to when a new prompt comes together with one of the others.
fn foremost() -> Subject {
  is_setting_off = game.current.phase is :searching(_) and game.current.search.visits.is_empty()
  if slot.has_unreadable_save {
    :unreadable_notice
  } else if is_setting_off {
    :picture
  } else {
    :prompt
  }
}

// A reload scrolls the page back to where it was, so this waits until that's over.
fn scroll_is_restored() { _ = await Window.next_frame() }

// What has just been drawn may have changed what's pinned, and so how far there is to scroll.
fn show(selector: Str) {
  await next_draw()
  measure()
  await next_draw()
  document.element(selector).scroll_into_view(block: :nearest)
}

fn show_focus() { focused_control()?.scroll_into_view(block: :nearest) }

// How much the picture and the prompt take depends on the prompt's words and the browser's font.
fn follow_sizes() {
  observer = ResizeObserver(_ => measure())
  for element in document.query_selector_all(covers) { observer.observe(element) }
  window.on_resize(_ => measure())
}

fn measure() {
  // This height doesn't change as a phone's address bar slides away.
  height = document.element("html").client_height
  was_clear = focused_control() is some(control) and is_clear(control, height)
  toasts = box_of(".toasts")
  toasts_bottom = if toasts.height > 0.0 { toasts.bottom } else { 0.0 }
  @pins = pins_for(Sizes {
    width: pixels(window.inner_width),
    height,
    picture: pixels(box_of("#picture").height),
    prompt: pixels(box_of("#prompt").height),
    floating: pixels(max(toasts_bottom, box_of("#unwritable-notice").height)),
  })

  // A control that the player has scrolled away from is left where it is.
  if was_clear { uncover_focus() }
}

fn box_of(selector: Str) -> DOMRect { document.element(selector).get_bounding_client_rect() }

fn pixels(length: F64) -> Size { length.ceil().to_int() else panic("a length is finite") }

fn focused_control() -> Element? { document.query_selector(":is(button, select):focus") }

fn is_clear(control: Element, window_height: Int) -> Bool {
  box = control.get_bounding_client_rect()
  box.top >= F64(max(@pins.picture.cover(), @pins.floating))
    and box.bottom <= F64(window_height - @pins.prompt.cover())
}

// This waits for the new pins to be drawn.
action uncover_focus() {
  restart if running

  await next_draw()
  box = (focused_control() else return).get_bounding_client_rect()
  for element in document.query_selector_all(covers) {
    cover = element.get_bounding_client_rect()
    if cover.left < box.right
        and box.left < cover.right
        and cover.top < box.bottom
        and box.top < cover.bottom {
      return show_focus()
    }
  }
}
