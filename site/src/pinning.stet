// Pins the picture and the prompt where there's room. How much they take depends on the prompt's
// words and the browser's font, so they're measured.
import browser
import ./views/pins { Pins, Sizes, pins_for }

// The prompt starts out pinned, so that its focus doesn't scroll the page before it's measured.
pub var current = Pins { prompt: 1 }

// These can lie over a control.
const covers = "#picture, #prompt, #unsaved-notice, .toasts"

pub fn follow_sizes() {
  observer = ResizeObserver(_ => measure())
  for element in document.query_selector_all(covers) { observer.observe(element) }
  window.on_resize(_ => measure())
}

fn measure() {
  // This height doesn't change as a phone's address bar slides away.
  height = document.element("html").client_height
  was_clear = focused_control() is some(control) and is_clear(control, height)
  toasts = box_of(".toasts")
  toasts_bottom = if toasts.height > 0.0 { toasts.bottom } else { 0.0 }
  @current = pins_for(Sizes {
    width: pixels(window.inner_width),
    height,
    picture: pixels(box_of("#picture").height),
    prompt: pixels(box_of("#prompt").height),
    floating: pixels(max(toasts_bottom, box_of("#unsaved-notice").height)),
  })

  // A control that the player has scrolled away from is left where it is.
  if was_clear { uncover_focus() }
}

fn box_of(selector: Str) -> DOMRect { document.element(selector).get_bounding_client_rect() }

fn pixels(length: F64) -> Size { length.ceil().to_int() else panic("a length is finite") }

fn focused_control() -> Element? { document.query_selector(":is(button, select):focus") }

fn is_clear(control: Element, window_height: Int) -> Bool {
  box = control.get_bounding_client_rect()
  box.top >= F64(max(@current.picture, @current.floating))
    and box.bottom <= F64(window_height - @current.prompt)
}

// This waits for the new pins to be drawn.
action uncover_focus() {
  restart if running

  await next_draw()
  box = (focused_control() else return).get_bounding_client_rect()
  for element in document.query_selector_all(covers) {
    cover = element.get_bounding_client_rect()
    if cover.left < box.right
        and box.left < cover.right
        and cover.top < box.bottom
        and box.top < cover.bottom {
      return show_focus()
    }
  }
}

pub fn show_focus() { focused_control()?.scroll_into_view(block: :nearest) }

// What has just been drawn may have changed what's pinned, and so how far there is to scroll.
pub fn show(selector: Str) {
  await next_draw()
  measure()
  await next_draw()
  document.element(selector).scroll_into_view(block: :nearest)
}
