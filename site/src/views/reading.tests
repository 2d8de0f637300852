import test_tabs { css, open_tab }
import ../players { click_when_shown, open_with_save, resume, trusts, wait_for }
import ../rules/course { Course }
import ../rules/evidence { old_save }
import ../rules/trainers { after_first_lesson, mabel_edited }

with test_tabs

test "the ranges follow each wag and each answer, in every tab and after a reload" {
  set_time_limit(120s)
  tab = resume(Course(0))
  expect trusts(tab) == "10–100 10–100 10–100 10–100 10–100 10–100"
  tab.click("Send her in")
  wait_for(tab, "Give a treat")
  expect trusts(tab) == "10–60 10–60 10–60 10–100 10–100 10–100"

  other = open_tab("/")
  other.set_frame_rate(5)
  tab.click("Give a treat")
  expect trusts(tab) == "18–68 18–68 18–68 10–100 10–100 10–100"
  click_when_shown(tab, "Give a treat")
  wait_for(tab, "6 of 6 right.")
  tab.reload()
  expect trusts(tab) == "26–76 26–76 18–68 10 18–68 10" and trusts(other) == trusts(tab)
}

test "on a phone, each band runs from the bottom of its range to the top, and is read out" {
  tab = resume(after_first_lesson(0), window: (390, 800))
  track = tab.bounding_boxes(css(".track"))[0]
  bands = tab.bounding_boxes(css(".band")).filter(band => band.width > 0.0)
  expect percents(tab.bounding_boxes(css(".bar")).map(bar => bar.width), track.width)
    == "26 26 18 10 18 10"
  expect percents(bands.map(band => band.x - track.x), track.width) == "26 26 18 18"
  expect percents(bands.map(band => band.x + band.width - track.x), track.width) == "76 76 68 68"
  expect tab.texts(css(".bars .sr-only"))
    == ["26 to 76", "26 to 76", "18 to 68", "10", "18 to 68", "10"]
  expect not tab.overflows_horizontally(css(".bars"))
}

fn percents(lengths: [F64], whole: F64) -> Text {
  lengths.map(length => (100.0 * length / whole).to_fixed(0)).join(" ")
}

test "a game that was saved before there was a notebook shows one" {
  expect trusts(open_with_save(old_save())) == "26 52 18 10 18–68 10"
}

test "an edited save shows what the trainer knew, until a wag can't fit" {
  set_time_limit(120s)
  tab = resume(mabel_edited())
  expect trusts(tab) == "26 76 18–68 10 18–68 10"
  tab.click("Send her in")
  wait_for(tab, "6 of 6 right.")
  expect trusts(tab) == "26 10–100 18–68 10–100 18–68 10"
}
