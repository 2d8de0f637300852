import test_tabs { BrowserTab, css, wait }
import ../helpers/mabel { mabel_on_day_two }
import ../helpers/players { resume, trusts }
import ../rules/course { Course }

with test_tabs

test "packing a crate draws on the day's supplies, and outlasts a reload" {
  tab = resume(Course(0))
  expect tab.texts(css(".figures dd")) == ["0 spoons", "0"]
  tab.type("Contents of crate 2", "Fresh")
  tab.type("Contents of crate 6", "Speck, 1 spoon")
  tab.click("Blue tape on crate 2")
  tab.click("Blue tape on crate 5")
  tab.reload()
  expect tab.texts(css(".figures dd")) == ["1 spoon", "2"]
  expect tab.value("Contents of crate 6") == "speck"
  expect tab.attribute("Blue tape on crate 2", "aria-pressed") == "false"
}

test "asking for more than is left changes nothing, and says why" {
  tab = resume(Course(0))
  tab.type("Contents of crate 1", "Rotten, 2 spoons")
  expect tab.is_visible("There isn't enough mold left. Take some out of another crate.")
  expect tab.value("Contents of crate 1") == "fresh"

  tab.click("Puddle on crate 1")
  expect tab.is_visible("All five props are out. Take one off another crate.")
  expect tab.attribute("Puddle on crate 1", "aria-pressed") == "false"
}

fn wags(tab: BrowserTab) -> Text { tab.texts(css(".forecast b")).join(" ") }
fn outlooks(tab: BrowserTab) -> Text { tab.texts(css(".forecast strong")).join(", ") }

test "each crate has a forecast, which a screen reader hears, and the page says what it supposes" {
  tab = resume(Course(0))
  expect wags(tab) == "0 30–300 10–100 0 30–300 10–100"
  expect outlooks(tab) == "Will walk on, Might sit, Might sit, Will walk on, Might sit, Might sit"
  expect tab.texts(css(".forecast[aria-live] .sr-only"))[2..4]
    == ["Forecast for crate 2:", "30 to 300"]
  expect tab.is_visible("Forecasts suppose a treat for each find, and none for a false alarm.")
}

test "the forecast follows every change along the row, and leaves the notebook alone" {
  tab = resume(mabel_on_day_two())
  expect wags(tab) == "76 64 52 35–85 26–34 10"
  expect outlooks(tab) == "Will sit, Will sit, Will walk on, Might sit, Will walk on, Will walk on"

  tab.click("Blue tape on crate 1")
  expect wags(tab) == "0 76 64 35–85 26–34 10"
  tab.type("Contents of crate 4", "Fresh")
  expect wags(tab) == "0 76 64 18–68 26 10"
  expect trusts(tab) == "26 76 18–68 10 18–68 10"
}

test "in any window, the forecasts fit, and move no control when they change" {
  set_time_limit(240s)
  tab = resume(mabel_on_day_two(), window: (each(320, 390, 800, 1041, 1280), 1400))
  wait(1s)
  controls = tab.bounding_boxes(css("button, select"))
  for button in [
    "Clear the row",
    "Blue tape on crate 1",
    "Sandwich on crate 1",
    "Sandwich on crate 2",
  ] {
    before = wags(tab)
    tab.click(button)
    wait(1s)
    expect wags(tab) != before and tab.bounding_boxes(css("button, select")) == controls
    expect not tab.overflows_horizontally(css(".cupboard + * .forecast"))
    expect not tab.overflows_horizontally(css(".under-crates"))
  }
}
