import test_tabs { css, wait }
import ../helpers/players { color_at, headline, resume }
import ../helpers/trainers { neglected_after }

with test_tabs

// After seven days of coaching, Mabel trusts a red sticker by 42. So her one mistake is at the
// crate that also has a sandwich and a puddle. An eighth day cures that.
test "each grade is announced, and only a dog who got the job has a vest and confetti" {
  set_time_limit(240s)
  (days, title, figures, has_job) = each(
    (8, "Top dog: 18 of 18 right.", "7 0 0 11", true),
    (7, "Hired: 17 of 18 right.", "7 0 1 10", true),
    (6, "On probation: 15 of 18 right.", "7 0 3 8", false),
    (2, "Office dog: 6 of 18 right.", "3 4 8 3", false),
  )
  tab = resume(neglected_after(0, days))

  // This holds the confetti still.
  tab.set_reduced_motion(true)
  tab.click("See what she learned")
  wait(3s)
  expect headline(tab) == title
  expect tab.texts(css(".shift-score dd")).join(" ") == figures

  has_vest = color_at(tab, 630.0, 363.0) == "#ff7a1a"
  has_confetti = color_at(tab, 499.0, 163.0) == "#2563d9"
  expect (has_vest, has_confetti) == (has_job, has_job)
}
