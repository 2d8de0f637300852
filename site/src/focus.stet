// Whether the player has put the focus somewhere by the keyboard. A page doesn't hear every key
// that moves it, such as a screen reader's, so any move that wasn't a click or a tap counts.
// `:focus-visible` wouldn't do, since it can be true of a control that was clicked.
import browser

// These hand the focus back when they close, so what happens in them doesn't count.
const detours = "dialog, .toasts"

// The control that was clicked or tapped, until the focus leaves it.
var clicked: Element? = none

task follow_clicks {
  // A tap is a mousedown too, but a finger that only scrolls isn't.
  document.on_mousedown(event => {
    if target_on_page(event) is some(target) {
      @clicked = target.closest("button, select, [tabindex]")
    }
  })

  document.on_focusin(event => {
    if target_on_page(event) is some(target) and @clicked != target { @clicked = none }
  })

  // Tab can leave the page, and come back to the same control.
  document.on_keydown(event => {
    if event.key == "Tab" and target_on_page(event) is not none { @clicked = none }
  })

  // The listeners last as long as the task does.
  await until false
}

fn target_on_page(event: Event) -> Element? {
  target = try event.target?.as<Element>()
  if target.closest(detours) is none { target } else { none }
}

pub fn is_keyboard_outside(selector: Str) -> Bool {
  focused = document.active_element else return false
  not focused.matches("body") and @clicked != focused and focused.closest(selector) is none
}
