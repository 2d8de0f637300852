import json
import test_tabs { BrowserTab, css, wait }
import ../helpers/players { color_at, resume, saved_course, wait_for }
import ../helpers/trainers { after, after_first_lesson }
import ../rules/course { Course, Move }
import ../scene/floor_plan { crate_x }

with test_tabs

test "the tape is drawn on the crates that have it" {
  tab = resume(Course(0))
  wait(1s)
  expect crates_showing(tab, "#2563d9", 30.0, 285.0) == [1, 4]
}

test "each meter is as long as her wag, and turns yellow if she sat" {
  tab = resume(after_first_lesson(0))
  wait(1s)

  // Her wag was 80 at the second crate, and 10 at the third. A meter starts 60 left of the middle.
  expect color_at(tab, crate_x(1) + 16.0, 155.0) == "#ffd83d"
  expect color_at(tab, crate_x(1) + 24.0, 155.0) == "#35595a"
  expect color_at(tab, crate_x(2) - 54.0, 155.0) == "#9fd8cb"
  expect color_at(tab, crate_x(2) - 46.0, 155.0) == "#35595a"
}

test "her thought bubble has the cues of the crate that she's sitting at" {
  tab = resume(after(Course(0), [:clear, :toggle(0, :tape), :toggle(0, :puddle), :send_in]))
  wait(3s)
  expect color_at(tab, 155.0, 59.0) == "#2563d9"
  expect color_at(tab, 207.0, 72.0) == "#2bb0c4"
}

test "the inspector's crates are drawn in place of the trainer's, with their lids on" {
  tab = resume(after(after_first_lesson(0), [:go_on, :guess(:tape)]))
  wait(600ms)
  expect color_at(tab, crate_x(3) + 30.0, 285.0) == "#2563d9"
  expect color_at(tab, crate_x(4) + 30.0, 285.0) != "#2563d9"
  expect color_at(tab, crate_x(0), 244.0) == "#a9722f"
  wait(2s)
  expect color_at(tab, crate_x(0), 244.0) != "#a9722f"
}

fn click_crate(tab: BrowserTab, place: Int) {
  scale = tab.bounding_box(css("canvas")).width / floor_plan.width
  tab.point_at(css("canvas"), crate_x(place) * scale, 290.0 * scale)
  tab.pointer_down()
  tab.pointer_up()
}

test "a click on a crate makes it moldier while the mold lasts, and then fresh again" {
  tab = resume(Course(4))
  wait(1s)
  var seen = List<Text>()
  for place in [1, 1, 2, 1] {
    click_crate(tab, place)
    seen.push(tab.value("Contents of crate {place + 1}"))
  }

  expect seen == ["speck", "rotten", "fresh", "fresh"]
  expect tab.is_visible("There isn't enough mold left. Take some out of another crate.")
}

test "a click on a sealed crate makes it fresh" {
  set_time_limit(120s)
  tab = resume(Course(0))
  tab.click("Clear the row")
  tab.type("Contents of crate 1", "Sealed, 1 spoon")
  wait(1s)
  expect tab.value("Contents of crate 1") == "sealed"
  click_crate(tab, 0)
  expect tab.value("Contents of crate 1") == "fresh"
}

// In the morning, the first of these clicks would be refused, and the second would repack a crate.
test "while she sits, a click on a crate changes nothing, and brings no toast" {
  set_time_limit(120s)
  tab = resume(Course(0))
  tab.click("Send her in")
  wait_for(tab, "Mabel sits at crate 2, and it's moldy!")
  (course, screen) = (saved_course(tab), tab.screen())
  for place in [0, 1] {
    click_crate(tab, place)
    wait(1s)
    expect saved_course(tab) == course and tab.screen() == screen
  }
}

// The places of the crates that have this color, at a point that's measured from their middles.
fn crates_showing(tab: BrowserTab, color: Str, x: F64, y: F64) -> List<Int> {
  [0, 1, 2, 3, 4, 5].filter(place => color_at(tab, crate_x(place) + x, y) == color)
}

test "the other props and the rotten fruit are drawn where they were packed" {
  set_time_limit(120s)
  moves: List<Move> = [
    :clear, :toggle(0, :sticker), :toggle(2, :puddle), :toggle(3, :sandwich), :pack(4, :rotten),
  ]
  tab = resume(after(Course(0), moves))
  wait(1s)
  expect crates_showing(tab, "#dc3b3b", 36.0, 321.0) == [0]
  expect crates_showing(tab, "#2bb0c4", -10.0, 342.0) == [2]
  expect crates_showing(tab, "#f8dfa8", 52.0, 227.0) == [3]
  expect crates_showing(tab, "#ffd83d", 14.0, 222.0) == [0, 1, 2, 3, 5]
}

// Here the picture is drawn at 0.6 of its size, so it has to pan.
fn cleared_on_phone() -> BrowserTab {
  tab = resume(Course(0), window: (390, 750))
  tab.click("Clear the row")
  tab
}

fn tap_crate(tab: BrowserTab, x: F64) {
  tab.finger_down(css("canvas"), x, 174.0)
  tab.finger_up()
  wait(600ms)
}

fn packed(tab: BrowserTab) -> List<Text> {
  saved_course(tab).layout.row.map(crate => crate.contents.name)
}

test "on a phone, two taps on a crate make it rotten" {
  set_time_limit(120s)
  tab = cleared_on_phone()
  for _ in 0..2 { tap_crate(tab, 270.0) }
  expect packed(tab).join(" ") == "fresh rotten fresh fresh fresh fresh"
}

test "on a phone, taps in one spot change just the crate that was there, wherever it has panned" {
  set_time_limit(120s)
  (centered, x, place) = each((1, 270.0, 1), (3, 79.0, 1), (3, 295.0, 3), (6, 104.0, 3))
  tab = cleared_on_phone()
  tab.click("Puddle on crate {centered}")
  wait(1s)
  var expected = packed(tab)
  for contents in ["speck", "rotten", "fresh"] {
    tap_crate(tab, x)
    expected[place] = contents
    expect packed(tab) == expected
  }
}

test "on a phone, a new puppy is in the picture when she's introduced, from whichever tab" {
  set_time_limit(120s)
  tab = cleared_on_phone()
  tab.click("Puddle on crate 4")
  wait(1s)
  expect not shows_basket(tab)

  if each(true, false) {
    tab.click("New puppy")
    tab.click("Start over")
  } else {
    tab.store(:local, "course", json.encode(Course(1)))
  }

  wait(1s)
  expect shows_basket(tab)
}

fn shows_basket(tab: BrowserTab) -> Bool {
  color = tab.color_at(css("canvas"), 53.0, 216.0)
  (color.r, color.g, color.b) == (0xa0, 0x48, 0x65)
}
