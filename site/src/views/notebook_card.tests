import test_tabs { BrowserTab, becomes_true, css, open_tab }
import ../helpers/mabel { mabel_edited, mabel_inspected, mabel_laid_out, mabel_let_down }
import ../helpers/old_saves { before_notebook_save }
import ../helpers/players { click_when_shown, headline, open_with_save, resume, trusts, wait_for }
import ../helpers/trainers { after_first_lesson, after_row }
import ../rules/course { Course }

with test_tabs

test "the ranges follow each wag and each answer, in every tab and after a reload" {
  set_time_limit(120s)
  tab = resume(Course(0))
  expect trusts(tab) == "10–100 10–100 10–100 10–100 10–100 10–100"
  tab.click("Send her in")
  wait_for(tab, "Give a treat")
  expect trusts(tab) == "10–60 10–60 10–60 10–100 10–100 10–100"

  other = open_tab("/")
  other.set_frame_rate(5)
  tab.click("Give a treat")
  expect trusts(tab) == "18–68 18–68 18–68 10–100 10–100 10–100"
  click_when_shown(tab, "Give a treat")
  wait_for(tab, "6 of 6 right.")
  tab.reload()
  expect trusts(tab) == "26–76 26–76 18–68 10 18–68 10" and trusts(other) == trusts(tab)
}

test "on a phone, each band runs from the bottom of its range to the top, and is read out" {
  tab = resume(after_first_lesson(0), window: (390, 800))
  track = tab.bounding_boxes(css(".track"))[0]
  bands = tab.bounding_boxes(css(".band")).filter(band => band.width > 0.0)
  expect percents(tab.bounding_boxes(css(".bar")).map(bar => bar.width), track.width)
    == "26 26 18 10 18 10"
  expect percents(bands.map(band => band.x - track.x), track.width) == "26 26 18 18"
  expect percents(bands.map(band => band.x + band.width - track.x), track.width) == "76 76 68 68"
  expect tab.texts(css(".bars .sr-only"))
    == ["26 to 76", "26 to 76", "18 to 68", "10", "18 to 68", "10"]
  expect not tab.overflows_horizontally(css(".bars"))
}

fn percents(lengths: [F64], whole: F64) -> Text {
  lengths.map(length => (100.0 * length / whole).to_fixed(0)).join(" ")
}

test "a game that was saved before there was a notebook shows one" {
  expect trusts(open_with_save(before_notebook_save.utf8_lossy())) == "26 52 18 10 18–68 10"
}

test "an edited save shows what the trainer knew, until a wag can't fit" {
  set_time_limit(120s)
  tab = resume(mabel_edited())
  expect trusts(tab) == "26 76 18–68 10 18–68 10"
  tab.click("Send her in")
  wait_for(tab, "6 of 6 right.")
  expect trusts(tab) == "26 10–100 18–68 10–100 18–68 10"
}

test "the notebook's words make sense with or without a stripe in sight" {
  tab = resume(mabel_inspected(each(:tape, :puddle)))
  expect tab.has_text(
    css(".readiness + p"),
    "a figure for each trust that's pinned down, and a striped range for any that isn't",
  )
}

fn readiness(tab: BrowserTab) -> Text { tab.texts(css("h2 + .readiness")).join("") }

fn bars_below_heading(tab: BrowserTab) -> F64 {
  tab.bounding_box(css(".bars")).y - tab.bounding_box(css("h2", text: "What she trusts")).y
}

test "the line about her shift is there on her first morning, and is read out whole" {
  tab = resume(Course(0))
  expect readiness(tab) == "If her shift were now: anywhere from Office dog to Top dog"
  expect tab.attribute(css(".readiness"), "aria-live") == "polite"
  expect tab.attribute(css(".readiness"), "aria-atomic") == "true"
}

test "the line names her grade, or the two that the notebook leaves open" {
  (course, grade) = each(
    (mabel_inspected(:tape), "Office dog"),
    (mabel_inspected(:puddle), "Office dog"),
    (mabel_let_down(), "Office dog or On probation"),
    (
      after_row(after_row(mabel_laid_out(4), [:send_in]), [:go_on, :guess(:sandwich)]),
      "On probation",
    ),
  )
  expect readiness(resume(course)) == "If her shift were now: {grade}"
}

test "a game that was saved before there was a line shows one" {
  expect readiness(open_with_save(before_notebook_save.utf8_lossy()))
    == "If her shift were now: Office dog"
}

test "the line changes at the answer that makes the difference, in every tab and after a reload" {
  set_time_limit(120s)
  tab = resume(mabel_laid_out(5))
  tab.click("Send her in")
  for _ in 0..2 { click_when_shown(tab, "Give a treat") }
  wait_for(tab, "Mabel sits at crate 3, but it's fresh.")
  expect readiness(tab) == "If her shift were now: On probation"

  other = open_tab("/")
  other.set_frame_rate(5)
  tab.click("No treat")
  expect readiness(tab) == "If her shift were now: Hired"
  click_when_shown(tab, "No treat")
  wait_for(tab, "Call it a day")
  tab.reload()
  expect trusts(tab) == "90 12 34 10 18 10"
  expect readiness(tab) == "If her shift were now: Hired" and readiness(other) == readiness(tab)
}

test "in any window, the guard's visit widens the line, and the bars stay where they were" {
  set_time_limit(120s)
  width = each(320, 390, 800, 1041, 1280)
  tab = resume(after_row(mabel_laid_out(6), [:send_in]), window: (width, 800))
  gap = bars_below_heading(tab)
  expect readiness(tab) == "If her shift were now: Hired"
  tab.click("Call it a day")
  expect readiness(tab) == "If her shift were now: anywhere from Office dog to Hired"
  expect bars_below_heading(tab) == gap
  expect not tab.overflows_horizontally(css(".readiness"))
}

test "on a phone, the answer that makes her top dog doesn't move the bars" {
  set_time_limit(120s)
  tab = resume(mabel_laid_out(8), window: (390, 800))
  expect readiness(tab) == "If her shift were now: On probation"
  tab.click("Send her in")
  for _ in 0..2 { click_when_shown(tab, "No treat") }
  wait_for(tab, "Mabel sits at crate 6, but it's fresh.")
  expect readiness(tab) == "If her shift were now: On probation"
  gap = bars_below_heading(tab)
  tab.click("No treat")
  expect trusts(tab) == "90 12 10 10 38 10" and readiness(tab) == "If her shift were now: Top dog"
  expect bars_below_heading(tab) == gap
}

test "the line goes when her shift begins, and she gets the grade that it last gave" {
  set_time_limit(180s)
  tab = resume(mabel_laid_out(9))
  tab.click("Send her in")
  click_when_shown(tab, "No treat")
  expect trusts(tab) == "78 12 10 10 38 10" and readiness(tab) == "If her shift were now: Hired"
  wait_for(tab, "Start her first shift")
  expect readiness(tab) == "If her shift were now: Hired"

  for button in ["Start her first shift", "Next pallet", "Next pallet"] {
    tab.click(button)
    expect tab.count(css(".readiness")) == 0
    expect becomes_true(40s, () => tab.count(css(".prompt button")) == 1)
    expect tab.count(css(".readiness")) == 0 and tab.is_visible("What she trusts")
  }

  tab.click("See what she learned")
  expect headline(tab) == "Hired: 16 of 18 right." and tab.count(css(".readiness")) == 0
}
