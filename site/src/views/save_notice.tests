import json
import test_tabs { BrowserTab, css, open_blank_tab, open_tab, role, wait }
import ../players { headline, is_in_plain_sight, open_with_save, resume, saved_course, wait_for }
import ../rules/trainers { drilled }
import ../scene/floor_plan

with test_tabs

const notice = "Your saved game couldn't be read, so here is a new puppy."

fn is_in_sight(tab: BrowserTab, window: (Int, Int)) -> Bool {
  box = tab.bounding_box(css("#save-notice", text: notice))
  0.0 <= box.x <= F64(window.0) - box.width and 0.0 <= box.y <= F64(window.1) - box.height
}

test "a save that can't be read is announced until the first move puts it aside" {
  set_time_limit(120s)
  tab = open_with_save("oops", window: (390, 800))
  expect is_in_sight(tab, (390, 800)) and headline(tab).starts_with("Meet ")
  wait(30s)
  expect is_in_sight(tab, (390, 800))
  tab.reload()
  expect is_in_sight(tab, (390, 800)) and tab.stored(:local, "course") == "oops"

  tab.click("Clear the row")
  expect not tab.screen().contains("couldn't be read")
  expect tab.stored(:local, "course.unread") == "oops" and saved_course(tab).day == 1
  tab.reload()
  expect not tab.is_visible(notice) and tab.downloads().is_empty()
}

test "a first visit and a good save get no notice" {
  set_time_limit(120s)
  stored: Text? = each(none, json.encode(drilled(0, 2)))
  tab = open_with_save(stored)
  expect not tab.is_visible(notice) and tab.attribute(css(":focus"), "aria-describedby") is none
  tab.click("Clear the row")
  expect not tab.screen().contains("couldn't be read")
}

test "an edited save that breaks no claim is played, with no notice" {
  set_time_limit(120s)
  tab = open_with_save(json.encode(drilled(0, 0)).replace("[10,60,", "[100,60,"))
  expect not tab.is_visible(notice)
  tab.click("Send her in")
  expect headline(tab) == "Mabel is on the case…" and saved_course(tab).mind.trust(:mold) == 100
}

test "a screen reader is told, whatever is wrong with the save" {
  set_time_limit(120s)
  good = json.encode(drilled(0, 2))
  damaged: Text = each("", "null", good.first_bytes(200), good.replace(`"day":3,`, `"day":40,`))
  tab = open_with_save(damaged)
  expect tab.texts(role(:alert)).has(notice)
  expect tab.attribute(css(":focus"), "aria-describedby") == "save-notice"
  expect tab.texts(css("#save-notice")) == [notice]
}

test "the notice outlasts all but a move or a new puppy, in this tab or another" {
  set_time_limit(120s)
  tab = open_with_save("oops")

  // All five props are out, so the last of these is refused.
  for button in ["Mute", "New puppy", "Cancel", "Blue tape on crate 1"] { tab.click(button) }
  expect tab.is_visible(notice) and tab.stored(:local, "course") == "oops"

  other = open_tab("/")
  expect other.is_visible(notice)
  buttons: List<Text> = each(["Send her in"], ["New puppy", "Start over"])
  for button in buttons { other.click(button) }
  expect not other.screen().contains("couldn't be read") and not tab.is_visible(notice)
  expect tab.stored(:local, "course.unread") == "oops"
}

test "the notice goes at the first move even if that can't be saved, and is back after a reload" {
  set_time_limit(120s)
  tab = open_with_save("oops")
  tab.set_storage_full(true)
  tab.click("Clear the row")
  expect not tab.is_visible(notice)
  tab.click("Puddle on crate 1")
  expect not tab.screen().contains("couldn't be read") and tab.stored(:local, "course") == "oops"
  expect tab.texts(css(".figures dd")) == ["4 spoons", "4"]
  tab.reload()
  expect tab.is_visible(notice)
}

test "in any window, the notice is in sight, and covers no control and no crate" {
  set_time_limit(240s)
  window =
    each((320, 450), (320, 500), (390, 800), (667, 320), (844, 390), (1024, 650), (1280, 800))
  tab = open_with_save("oops", window: window)
  wait(1s)
  expect is_in_sight(tab, window)
  box = tab.bounding_box(css("#save-notice"))
  expect not tab.bounding_boxes(css("button, select, .prompt")).any(other => other.overlaps(box))
  canvas = tab.bounding_box(css("canvas"))
  bottom = (box.y + box.height - canvas.y) * floor_plan.height / canvas.height
  expect bottom < floor_plan.crate_y and floor_plan.crate_at(floor_plan.crate_x(0), bottom) is none

  tab.scroll_by(css("h1"), 0.0, 600.0)
  wait(1s)
  tab.reload()
  wait(1s)
  expect is_in_sight(tab, window)
}

test "no control moves when the notice goes" {
  set_time_limit(120s)
  tab = open_with_save("oops", window: (390, 800))
  wait(1s)
  before = tab.bounding_boxes(css("canvas, select, .props button"))
  tab.click("Clear the row")
  expect tab.bounding_boxes(css("canvas, select, .props button")) == before
}

const unsaved = "Your changes couldn't be saved on this device."

test "with storage full on a phone, the notice is in sight, and a tap still gives the treat" {
  set_time_limit(120s)
  window = each((390, 800), (360, 640))
  tab = resume(drilled(0, 0), window: window)
  tab.set_storage_full(true)
  tab.click("Send her in")
  wait_for(tab, "Mabel sits at crate 2, and it's moldy!")
  alert = css("[role=alert]", showing: unsaved)
  expect is_in_plain_sight(tab, alert, window)
  box = tab.bounding_box(alert)
  expect not tab.bounding_boxes(css("header button, .prompt")).any(other => other.overlaps(box))

  tab.tap("Give a treat")
  expect tab.is_visible("Wag 80, sat, got a treat")
}

// Crate 1 is sealed and saved, and then gets blue tape, which can't be saved.
fn taped_in_full_storage() -> BrowserTab {
  tab = resume(drilled(0, 0))
  tab.click("Clear the row")
  tab.type("Contents of crate 1", "Sealed, 1 spoon")
  tab.set_storage_full(true)
  tab.click("Blue tape on crate 1")
  tab
}

test "dismissing the notice of full storage keeps the change that wasn't saved" {
  set_time_limit(120s)
  tab = taped_in_full_storage()
  expect tab.is_visible(unsaved)
  tab.click("Dismiss")
  expect not tab.is_visible(unsaved)
  expect tab.attribute("Blue tape on crate 1", "aria-pressed") == "true"
}

test "once there's room, the next move saves what couldn't be saved, and the notice goes" {
  set_time_limit(120s)
  tab = taped_in_full_storage()
  expect tab.is_visible(unsaved)
  tab.set_storage_full(false)
  tab.click("Puddle on crate 1")
  expect not tab.is_visible(unsaved)

  tab.reload()
  expect tab.value("Contents of crate 1") == "sealed"
  for prop in ["Blue tape", "Puddle"] {
    expect tab.attribute("{prop} on crate 1", "aria-pressed") == "true"
  }
}
