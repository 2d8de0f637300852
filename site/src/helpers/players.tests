// Steps that the page tests share.
import json
import test_tabs { BrowserTab, TestColor, becomes_true, css, open_blank_tab, wait }
import ../rules/course { Course }
import ../scene/floor_plan

// Opens the page with this game saved in the browser.
pub fn resume(course: Course, window: (Int, Int) = (1280, 800)) -> BrowserTab {
  open_with_save(json.encode(course), window: window)
}

pub fn open_with_save(text: Str?, window: (Int, Int) = (1280, 800)) -> BrowserTab {
  tab = open_blank_tab()
  tab.resize(window.0, window.1)
  tab.set_frame_rate(5)
  tab.store(:local, "course", text)
  tab.visit("/")
  tab
}

// The color at a point of the picture, as "#rrggbb".
pub fn color_at(tab: BrowserTab, x: F64, y: F64) -> Text {
  scale = tab.bounding_box(css("canvas")).width / floor_plan.width
  color = tab.color_at(css("canvas"), x * scale, y * scale)
  "#{color.r.hex(2)}{color.g.hex(2)}{color.b.hex(2)}"
}

// Waits for her to get to the point where this shows.
pub fn wait_for(tab: BrowserTab, target: Str) {
  expect becomes_true(40s, () => tab.is_visible(target))
}

pub fn click_when_shown(tab: BrowserTab, button: Str) {
  wait_for(tab, button)
  tab.click(button)
}

pub fn headline(tab: BrowserTab) -> Text { tab.texts(css(".prompt h2")).join("") }

// The finds, misses, false alarms and correct passes that show under the picture.
pub fn score(tab: BrowserTab) -> Text { tab.texts(css(".warehouse .figures dd")).join(" ") }

// The figures in "What she trusts", from mold to the last place.
pub fn trusts(tab: BrowserTab) -> Text { tab.texts(css(".bars b")).join(" ") }

pub fn saved_course(tab: BrowserTab) -> Course {
  json.decode<Course>(tab.stored(:local, "course") else "")
}

pub fn is_in_window(tab: BrowserTab, target: Str, window: (Int, Int)) -> Bool {
  box = tab.bounding_box(target)
  0.0 <= box.x <= F64(window.0) - box.width and 0.0 <= box.y <= F64(window.1) - box.height
}

// Whether the whole of this element is in the window. The test fails if something lies over it.
pub fn is_in_plain_sight(tab: BrowserTab, target: Str, window: (Int, Int)) -> Bool {
  if not is_in_window(tab, target, window) { return false }

  box = tab.bounding_box(target)
  for y in [2.0, box.height - 2.0] { tab.point_at(target, box.width / 2.0, y) }
  true
}
