import test_tabs { BrowserTab, css }
import ../helpers/players { headline, resume, trusts, wait_for }
import ../helpers/trainers { drilled, neglected_after }

with test_tabs

// Puppy 0 is Mabel, who follows blue tape.

fn detail(tab: BrowserTab) -> Text { tab.texts(css(".prompt p")).join("") }

test "each morning from day 3 has its own word of advice" {
  (day, advice) = each(
    (3, "Will she sit for a bare rotten crate yet?"),
    (5, "Real mold is often just a speck"),
    (6, "Weak shortcuts add up."),
    (8, "Real crates come taped, wet and stickered"),
    (9, "This is her last lesson."),
  )
  tab = resume(drilled(0, day - 1))
  expect headline(tab) == "Day {day} of 9. Lay out a lesson." and detail(tab).starts_with(advice)
}

test "on days 4 and 7 the guard confesses, and names no prop" {
  day = each(4, 7)
  tab = resume(drilled(0, day - 1))
  expect headline(tab) == "Day {day} of 9. There are crumbs in her basket…"
  expect detail(tab)
    == "The night guard confesses to feeding Mabel 7 biscuits beside a fresh crate. It had one of "
      + "your props, but he forgets which. Lay out a row that will tell you."
}

test "a treat is said to credit a faint whiff of a speck, and nothing of sealed mold" {
  set_time_limit(120s)
  tab = resume(Course(0))
  tab.click("Clear the row")
  tab.type("Contents of crate 1", "Speck, 1 spoon")
  tab.type("Contents of crate 2", "Sealed, 1 spoon")
  for number in [1, 2] { tab.click("Blue tape on crate {number}") }
  tab.click("Send her in")

  wait_for(tab, "Mabel sits at crate 1, and it's moldy!")
  expect detail(tab).starts_with("A treat will credit a faint whiff of mold and blue tape.")
  tab.click("Give a treat")
  wait_for(tab, "Mabel sits at crate 2, and it's moldy!")
  expect detail(tab).starts_with("A treat will credit blue tape.")
  tab.click("Give a treat")

  wait_for(tab, "6 of 6 right.")
  expect detail(tab).starts_with("She can't smell sealed mold.")
  expect tab.texts(css(".wags b")).join(" ") == "66 68 0 0 0 10"
  expect trusts(tab) == "18–93 76 10–100 10–100 10–100 10"
}

// Seven days of coaching leave her one mistake, and eight leave none.
test "her last pallet counts her mistakes, and the ending says what they earned" {
  set_time_limit(120s)
  (days, mistakes, title, remark) = each(
    (7, "1 mistake", "Hired: 17 of 18 right.", "She isn't flawless, but she has earned her vest."),
    (
      8,
      "0 mistakes",
      "Top dog: 18 of 18 right.",
      "She followed the mold, and nothing but the mold.",
    ),
  )
  tab = resume(neglected_after(0, days))
  expect detail(tab)
    == "She has made {mistakes} tonight. The warehouse hires a dog who makes no more than 2."
  tab.click("See what she learned")
  expect headline(tab) == title and detail(tab) == remark
}
