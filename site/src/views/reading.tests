import test_tabs { css }
import ../players { resume }
import ../rules/trainers { after_first_lesson, drilled }

with test_tabs

test "what she trusts is a secret until the first inspection" {
  expect resume(after_first_lesson(1)).texts(css(".bars b")).join(" ") == "? ? ? ? ? ?"
}

test "the bars show the inspector's reading, and not what she has learned since" {
  tab = resume(drilled(1, 3))
  expect tab.texts(css(".bars b")).join(" ") == "26 10 76 18 18 10"
  track = tab.bounding_boxes(css(".track"))[0].width
  expect tab.bounding_boxes(css(".bar"))
      .map(bar => (100.0 * bar.width / track).to_fixed(0))
      .join(" ")
    == "26 10 76 18 18 10"
}

test "a later inspection replaces the reading" {
  expect resume(drilled(2, 5)).has_text(css(".notes"), "The inspector measured this on day 4.")
}
