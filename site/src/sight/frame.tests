import test_tabs { BrowserTab, css, role, wait }
import ../helpers/players { headline, is_in_plain_sight, resume, wait_for }
import ../helpers/trainers { after_first_lesson }
import ../rules/course { Course }
import ../rules/cues { shortcuts }
import ../scene/floor_plan

with test_tabs

// Whether the picture is in the window, from her thought bubble to her paws, with all of the prompt
// below it.
fn can_watch(tab: BrowserTab, window_height: Int) -> Bool {
  (canvas, prompt) = (tab.bounding_box(css("canvas")), tab.bounding_box(css(".prompt")))
  scale = canvas.height / floor_plan.height
  canvas.y + 36.0 * scale >= 0.0
    and canvas.y + floor_plan.dog_y * scale <= prompt.y
    and prompt.y + prompt.height <= F64(window_height + 1)
}

test "on a tablet, she's in sight when she sits" {
  set_time_limit(120s)
  tab = resume(Course(0), window: (1024, 650))
  tab.click("Send her in")
  wait_for(tab, "Give a treat")
  expect can_watch(tab, 650)
}

// Phones and tablets, each way up, and a laptop.
const windows: List<(Int, Int)> = [
  (320, 500), (375, 553), (390, 750), (844, 390), (600, 900), (1024, 650), (1366, 560),
]

test "in any window, the page opens at the top, and she can be watched from when she's sent in" {
  set_time_limit(240s)
  window = windows[each(0..windows.size)]
  tab = resume(Course(0), window: window)
  wait(1s)
  expect tab.bounding_box(css("h1")).y >= 0.0

  // The trainer scrolls down to pack the later crates.
  tab.scroll_by(css("h1"), 0.0, 300.0)
  wait(1s)
  tab.click("Send her in")
  wait(1s)
  expect can_watch(tab, window.1)
  wait_for(tab, "Give a treat")
  expect can_watch(tab, window.1)
}

test "in any window, neither the picture nor the prompt covers the control that has the focus" {
  set_time_limit(240s)
  tab = resume(Course(0), window: windows[each(0..windows.size)])
  wait(1s)

  // These go from one line of cards to another, whether a line has two cards or three.
  steps: List<(Text, Text)> = [
    ("New puppy", "tab"),
    ("Red sticker on crate 3", "tab"),
    ("Red sticker on crate 4", "tab"),
    ("Contents of crate 3", "shift+tab"),
  ]
  for (from, key) in steps {
    tab.press_in(from, key)
    control = tab.bounding_box(css(".crate-controls :focus"))
    expect not tab.bounding_boxes(css("canvas, .prompt")).any(box => box.overlaps(control))
  }
}

test "on a small phone, the inspector's knock and all five guesses are in sight" {
  set_time_limit(120s)
  tab = resume(after_first_lesson(0), window: (360, 640))
  tab.click("Call it a day")
  if each(false, true) { tab.reload() }
  expect headline(tab) == "Knock, knock. Surprise inspection!"
  expect is_in_plain_sight(tab, css(".prompt h2"), (360, 640))
  for cue in shortcuts {
    expect is_in_plain_sight(tab, role(:button, cue.label), (360, 640))
  }
}

test "the picture is pinned in just the widths that are laid out for a phone" {
  set_time_limit(120s)
  (width, is_phone) = each((560, true), (561, false))
  tab = resume(Course(0), window: (width, 800))
  wait(1s)
  cards = tab.bounding_boxes(css(".crate-controls"))
  cards_across = cards.count(card => card.y == cards[0].y)
  expect cards_across == if is_phone { 2 } else { 3 }
  expect (tab.count(css(".pins-picture")) == 1) == is_phone
}
