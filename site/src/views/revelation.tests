import test_tabs { css }
import ../helpers/players { resume }
import ../helpers/trainers { drilled }

with test_tabs

test "the end tells her story, and charts what she trusted each day" {
  tab = resume(drilled(2, 9))
  expect tab.texts(css(".story p")) == [
    "She came to you following a puddle. The guard taught her to sit for a red sticker, and then "
      + "the smell of your sandwich. You named her favorite shortcut at 0 of 3 inspections.",
    "Lines that run together are drawn side by side.",
  ]
  expect tab.texts(css(".bars b")).join(" ") == "100 82 54 100 100 10"

  // The sandwich stays at 10, until the guard takes it to 66 and one false alarm takes it to 54.
  // That's a height of 206, 94 and 118, give or take the room that it makes for other lines.
  expect tab.attribute(css(".cue-sandwich"), "points")
    == "0,206 70,204 140,204 210,204 245,204 280,204 350,204 420,204 455,94 490,118 560,118 630,118"
}

// Hazel ends with mold, the puddle and the sticker all at 100, which is a height of 26.
test "lines that run together are side by side, and each ends at its label" {
  set_time_limit(120s)
  tab = resume(drilled(2, 9), window: (each(390, 1280), 800))
  for (cue, y, label_y) in [("mold", 22, 10), ("puddle", 26, 26), ("sticker", 30, 42)] {
    expect tab.attribute(css(".cue-{cue}"), "points")?.ends_with("560,{y} 630,{y}") == true
    expect tab.attribute(css(`.labels path[d="M2 ` + "{y}L16 {label_y}" + `h4"]`), "stroke")
      == tab.attribute(css(".cue-{cue}"), "stroke")
  }

  names = tab.texts(css(".labels text"))
  boxes = tab.bounding_boxes(css(".labels text"))
  downward = [0, 1, 2, 3, 4, 5].sorted_by(index => boxes[index].y.to_int_clamped(0, 9999))
  expect downward.map(index => names[index])
    == ["Mold", "Puddle", "Red sticker", "Blue tape", "Sandwich", "Last place"]

  card = tab.bounding_box(css(".story"))
  for box in boxes {
    expect boxes.count(other => other.overlaps(box)) == 1
    expect box.height >= 12.0 and box.x + box.width <= card.x + card.width
  }
}

test "right guesses are counted" {
  expect resume(drilled(0, 9)).has_text(css(".story"), "at 3 of 3 inspections")
}

test "her story isn't told before the end" {
  expect resume(drilled(2, 8)).count(css(".story")) == 0
}
