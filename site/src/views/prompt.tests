import test_tabs { BrowserTab, css, role }
import ../players { click_when_shown, headline, resume, saved_course, wait_for }

with test_tabs

// Puppy 0 is Mabel, who sits at crates 2 and 5 of her first row.

fn focused(tab: BrowserTab) -> Text {
  if tab.count(css(":focus")) == 0 { "" } else { tab.name_of(css(":focus")) }
}

// Goes backward through the page, which is the short way from the prompt to the masthead.
fn tab_to(tab: BrowserTab, control: Str) {
  for _ in 0..12 {
    tab.press("shift+tab")
    if focused(tab) == control { return }
  }

  panic("the keyboard can't reach {control}")
}

fn is_on(tab: BrowserTab, setting: Str) -> Bool {
  tab.attribute(role(:button, setting), "aria-pressed") == "true"
}

test "an Enter that's meant for Mute doesn't give her a treat" {
  set_time_limit(120s)
  tab = resume(Course(0))
  tab.click("Send her in")
  tab_to(tab, "Mute")
  wait_for(tab, "Mabel sits at crate 2, and it's moldy!")
  tab.press("enter")
  expect saved_course(tab).mind.trust(:tape) == 60
  expect is_on(tab, "Mute") and saved_course(tab).is_begging()
}

test "after a click on Mute, Enter still gives her a treat" {
  set_time_limit(120s)
  tab = resume(Course(0))
  tab.click("Send her in")
  tab.click("Mute")
  wait_for(tab, "Give a treat")
  expect tab.is_focused("Give a treat")
  tab.press("enter")
  expect saved_course(tab).mind.levels == [18, 68, 18, 10, 10, 10] and is_on(tab, "Mute")
}

test "an Enter that's meant for Hurry doesn't end the day" {
  set_time_limit(120s)
  tab = resume(Course(0))
  tab.click("Send her in")
  for _ in 0..2 { click_when_shown(tab, "Give a treat") }
  tab_to(tab, "Hurry her up")
  wait_for(tab, "Call it a day")
  tab.press("enter")
  expect is_on(tab, "Hurry her up") and tab.is_visible("Call it a day")
}

test "a lesson can be played with Enter alone" {
  set_time_limit(120s)
  tab = resume(Course(0))
  for button in ["Send her in", "Give a treat", "Give a treat", "Call it a day"] {
    wait_for(tab, button)
    tab.press("enter")
  }

  expect headline(tab) == "Knock, knock. Surprise inspection!"
  expect saved_course(tab).mind.trust(:tape) == 76
}
