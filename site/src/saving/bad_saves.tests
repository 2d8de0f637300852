// What the page does when a save can't be read, or can't be written.
import json
import test_tabs { BrowserTab, css, open_blank_tab, open_tab, role, wait }
import ../helpers/players {
  click_when_shown, headline, is_in_plain_sight, is_in_window, open_with_save, resume, saved_course,
  wait_for,
}
import ../helpers/trainers { after, after_first_lesson, drilled }
import ../rules/course { Course }
import ../scene/floor_plan
import ../words/narration

with test_tabs

// A save that can't be read when the page opens.

const unreadable = "Your saved game couldn't be read, so here is a new puppy."

fn unreadable_notice() -> Text { css("#unreadable-notice", text: unreadable) }

test "opening the page saves the puppy that it shows, but never over anything else" {
  set_time_limit(120s)
  stored: Text? = each(none, json.encode(drilled(1, 2)), `{"from": "a later version"}`)
  tab = open_blank_tab()
  tab.store(:local, "course", stored)
  tab.visit("/")
  if stored is none {
    expect tab.stored(:local, "course") is not none
    expect headline(tab) == narration.line(saved_course(tab)).title
  } else {
    expect tab.stored(:local, "course") == stored
  }
}

test "a damaged save gives a new puppy" {
  tab = resume(Course(0))
  tab.store(:local, "course", `{"day": "soon"}`)
  tab.reload()
  expect headline(tab).starts_with("Meet ")
}

test "a save that can be decoded, but that no game could reach, gives a new puppy" {
  (sound, damaged) = each(
    (`"phase":"planning"`, `"phase":{"reviewing":{"inspection":["tape","tape"]}}`),
    (`"phase":"planning"`, `"phase":"graduated"`),
    (`"day":1,`, `"day":40,`),
  )
  tab = resume(Course(0))
  text = tab.stored(:local, "course") else ""
  expect text.contains(sound)
  tab.store(:local, "course", text.replace(sound, damaged))
  tab.reload()
  expect headline(tab).starts_with("Meet ")

  tab.click("Send her in")
  expect saved_course(tab).day == 1 and saved_course(tab).phase == :searching(:lesson)
}

test "a save that can't be read is announced until the first move puts it aside" {
  set_time_limit(120s)
  tab = open_with_save("oops", window: (390, 800))
  expect is_in_window(tab, unreadable_notice(), (390, 800)) and headline(tab).starts_with("Meet ")
  wait(30s)
  expect is_in_window(tab, unreadable_notice(), (390, 800))
  tab.reload()
  expect is_in_window(tab, unreadable_notice(), (390, 800))
    and tab.stored(:local, "course") == "oops"

  tab.click("Clear the row")
  expect not tab.screen().contains("couldn't be read")
  expect tab.stored(:local, "course.unread") == "oops" and saved_course(tab).day == 1
  tab.reload()
  expect not tab.is_visible(unreadable) and tab.downloads().is_empty()
}

test "a first visit and a good save get no notice" {
  set_time_limit(120s)
  stored: Text? = each(none, json.encode(drilled(0, 2)))
  tab = open_with_save(stored)
  expect not tab.is_visible(unreadable) and tab.attribute(css(":focus"), "aria-describedby") is none
  tab.click("Clear the row")
  expect not tab.screen().contains("couldn't be read")
}

test "an edited save that breaks no claim is played, with no notice" {
  set_time_limit(120s)
  tab = open_with_save(json.encode(Course(0)).replace("[10,60,", "[100,60,"))
  expect not tab.is_visible(unreadable)
  tab.click("Send her in")
  expect headline(tab) == "Mabel is on the case…" and saved_course(tab).mind.trust(:mold) == 100
}

test "a screen reader is told, whatever is wrong with the save" {
  set_time_limit(120s)
  good = json.encode(drilled(0, 2))
  damaged: Text = each("", "null", good.first_bytes(200), good.replace(`"day":3,`, `"day":40,`))
  tab = open_with_save(damaged)
  expect tab.texts(role(:alert)).has(unreadable)
  expect tab.attribute(css(":focus"), "aria-describedby") == "unreadable-notice"
  expect tab.texts(css("#unreadable-notice")) == [unreadable]
}

test "the notice outlasts all but a move or a new puppy, in this tab or another" {
  set_time_limit(120s)
  tab = open_with_save("oops")

  // All five props are out, so the last of these is refused.
  for button in ["Mute", "New puppy", "Cancel", "Blue tape on crate 1"] { tab.click(button) }
  expect tab.is_visible(unreadable) and tab.stored(:local, "course") == "oops"

  other = open_tab("/")
  expect other.is_visible(unreadable)
  buttons: List<Text> = each(["Send her in"], ["New puppy", "Start over"])
  for button in buttons { other.click(button) }
  expect not other.screen().contains("couldn't be read") and not tab.is_visible(unreadable)
  expect tab.stored(:local, "course.unread") == "oops"
}

test "the notice goes at the first move even if that can't be saved, and is back after a reload" {
  set_time_limit(120s)
  tab = open_with_save("oops")
  tab.set_storage_full(true)
  tab.click("Clear the row")
  expect not tab.is_visible(unreadable)
  tab.click("Puddle on crate 1")
  expect not tab.screen().contains("couldn't be read") and tab.stored(:local, "course") == "oops"
  expect tab.texts(css(".figures dd")) == ["4 spoons", "4"]
  tab.reload()
  expect tab.is_visible(unreadable)
}

test "in any window, the notice is in sight, and covers no control and no crate" {
  set_time_limit(240s)
  window =
    each((320, 450), (320, 500), (390, 800), (667, 320), (844, 390), (1024, 650), (1280, 800))
  tab = open_with_save("oops", window: window)
  wait(1s)
  expect is_in_window(tab, unreadable_notice(), window)
  box = tab.bounding_box(css("#unreadable-notice"))
  expect not tab.bounding_boxes(css("button, select, .prompt")).any(other => other.overlaps(box))
  canvas = tab.bounding_box(css("canvas"))
  bottom = (box.y + box.height - canvas.y) * floor_plan.height / canvas.height
  expect bottom < floor_plan.crate_y and floor_plan.crate_at(floor_plan.crate_x(0), bottom) is none

  tab.scroll_by(css("h1"), 0.0, 600.0)
  wait(1s)
  tab.reload()
  wait(1s)
  expect is_in_window(tab, unreadable_notice(), window)
}

test "no control moves when the notice goes" {
  set_time_limit(120s)
  tab = open_with_save("oops", window: (390, 800))
  wait(1s)
  before = tab.bounding_boxes(css("canvas, select, .props button"))
  tab.click("Clear the row")
  expect tab.bounding_boxes(css("canvas, select, .props button")) == before
}

// A save that goes bad while the page is open.

const replaced_save = "Your saved game couldn't be read, so this one has taken its place."

test "a save that goes bad while the page is open isn't replaced without a word" {
  tab = resume(drilled(0, 2))
  tab.store(:local, "course", "oops")
  tab.click("Clear the row")
  expect tab.stored(:local, "course.unread") == "oops" and saved_course(tab).day == 3
  expect tab.is_visible(replaced_save)
}

test "whatever replaces a save that can't be read, the player is told, and it doesn't fade" {
  set_time_limit(240s)
  moves: List<(Course, List<Text>)> = [
    (Course(0), ["Blue tape on crate 2", "Clear the row"]),
    (Course(0), ["Send her in"]),
    (after(Course(0), [:send_in]), []),  // Her next sniff is saved with no click.
    (after(Course(0), [:send_in, :sniff, :sniff]), ["No treat"]),
    (after_first_lesson(0), ["Call it a day"]),
    (after(after_first_lesson(0), [:go_on]), ["Blue tape"]),
    (Course(0), ["New puppy", "Start over"]),
  ]
  (shown, buttons) = moves[each(0..moves.size)]
  tab = resume(shown, window: (390, 800))
  tab.set_frame_rate(2)
  tab.store(:local, "course", "oops", is_heard: each(true, false))
  expect headline(tab) == narration.line(shown).title and not tab.screen().contains("a new puppy")

  for button in buttons { tab.click(button) }
  wait(12s)
  expect tab.stored(:local, "course.unread") == "oops"
  expect tab.is_visible(replaced_save)
}

// A save that can't be written.

const unwritable = "Your changes couldn't be saved on this device."

test "a lesson can be played when nothing can be saved" {
  set_time_limit(120s)
  tab = resume(Course(0))
  tab.set_storage_full(true)
  tab.click("Send her in")
  click_when_shown(tab, "Give a treat")
  click_when_shown(tab, "Give a treat")
  wait_for(tab, "6 of 6 right.")
}

test "a first puppy can be trained and replaced when nothing can be saved" {
  set_time_limit(120s)
  tab = open_blank_tab()
  tab.set_frame_rate(5)
  tab.set_storage_full(true)
  tab.visit("/")
  greeting = headline(tab)
  tab.click("Send her in")
  click_when_shown(tab, "Give a treat")
  tab.click("New puppy")
  tab.click("Start over")
  expect headline(tab).starts_with("Meet ") and headline(tab) != greeting
  expect tab.stored(:local, "course") is none
}

test "with storage full on a phone, the notice is in sight, and a tap still gives the treat" {
  set_time_limit(120s)
  window = each((390, 800), (360, 640))
  tab = resume(Course(0), window: window)
  tab.set_storage_full(true)
  tab.click("Send her in")
  wait_for(tab, "Mabel sits at crate 2, and it's moldy!")
  alert = css("[role=alert]", showing: unwritable)
  expect is_in_plain_sight(tab, alert, window)
  box = tab.bounding_box(alert)
  expect not tab.bounding_boxes(css("header button, .prompt")).any(other => other.overlaps(box))

  tab.tap("Give a treat")
  expect tab.is_visible("Wag 80, sat, got a treat")
}

// Crate 1 is sealed and saved, and then gets blue tape, which can't be saved.
fn taped_in_full_storage() -> BrowserTab {
  tab = resume(Course(0))
  tab.click("Clear the row")
  tab.type("Contents of crate 1", "Sealed, 1 spoon")
  tab.set_storage_full(true)
  tab.click("Blue tape on crate 1")
  tab
}

test "dismissing the notice of full storage keeps the change that wasn't saved" {
  set_time_limit(120s)
  tab = taped_in_full_storage()
  expect tab.is_visible(unwritable)
  tab.click("Dismiss")
  expect not tab.is_visible(unwritable)
  expect tab.attribute("Blue tape on crate 1", "aria-pressed") == "true"
}

test "once there's room, the next move saves what couldn't be saved, and the notice goes" {
  set_time_limit(120s)
  tab = taped_in_full_storage()
  expect tab.is_visible(unwritable)
  tab.set_storage_full(false)
  tab.click("Puddle on crate 1")
  expect not tab.is_visible(unwritable)

  tab.reload()
  expect tab.value("Contents of crate 1") == "sealed"
  for prop in ["Blue tape", "Puddle"] {
    expect tab.attribute("{prop} on crate 1", "aria-pressed") == "true"
  }
}
