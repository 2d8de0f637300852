import test_tabs { css, open_tab }
import ../players { resume }
import ../rules/course { Course }

with test_tabs

test "packing a crate draws on the day's supplies, and outlasts a reload" {
  tab = resume(Course(0))
  expect tab.texts(css(".figures dd")) == ["0 spoons", "0"]
  tab.type("Contents of crate 2", "Fresh")
  tab.type("Contents of crate 6", "Speck, 1 spoon")
  tab.click("Blue tape on crate 2")
  tab.click("Blue tape on crate 5")
  tab.reload()
  expect tab.texts(css(".figures dd")) == ["1 spoon", "2"]
  expect tab.value("Contents of crate 6") == "speck"
  expect tab.attribute("Blue tape on crate 2", "aria-pressed") == "false"
}

test "asking for more than is left changes nothing, and says why" {
  tab = resume(Course(0))
  tab.type("Contents of crate 1", "Rotten, 2 spoons")
  expect tab.is_visible("There isn't enough mold left. Take some out of another crate.")
  expect tab.value("Contents of crate 1") == "fresh"

  tab.click("Puddle on crate 1")
  expect tab.is_visible("All five props are out. Take one off another crate.")
  expect tab.attribute("Puddle on crate 1", "aria-pressed") == "false"
}
