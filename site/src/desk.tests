import test_tabs { open_tab, wait }

with test_tabs

test "Play moves the date known until it's paused" {
  tab = open_tab("/")
  tab.set_frame_rate(4)
  tab.click("Play")
  wait(1100ms)
  tab.click("Pause")
  paused_on = tab.value("Date known")

  // That's 26 days after 14 August, at 24 days a second.
  expect paused_on == "2021-09-09"
  wait(1s)
  expect tab.value("Date known") == paused_on and tab.value("Date fished") == "2021-07-24"
}

test "playing stops at the end of the season, and then starts again from its opening" {
  tab = open_tab("/")
  tab.set_frame_rate(4)
  tab.type("Date known", "2021-12-20")
  tab.click("Play")
  wait(2s)
  expect tab.value("Date known") == "2021-12-31"
  tab.click("Play")
  expect tab.value("Date known") == "2021-01-01" and tab.is_visible("Pause")
}

test "moving the date known, or leaving the season, takes over from playing" {
  tab = open_tab("/")
  tab.set_frame_rate(4)
  tab.click("Play")
  tab.type("Date fished", "2021-03-03")
  expect tab.is_visible("Pause")
  if each(true, false) {
    tab.type("Date known slider", "{day_of(2021, 8, 14) + 1}")
  } else {
    tab.click("Zoom into 2010")
  }

  stopped_on = tab.value("Date known")
  wait(1s)
  expect tab.is_visible("Play") and tab.value("Date known") == stopped_on
}

test "a season that hadn't opened plays from its opening, and plays on in another history" {
  tab = open_tab("/?known=2019-06-01")
  tab.set_frame_rate(4)
  expect tab.is_visible("The 2021 season hasn't opened")
  tab.click("Play")
  expect tab.value("Date known") == "2021-01-01"
  wait(1100ms)
  expect tab.value("Date known") == "2021-01-27"

  tab.click("Invent another history")
  expect tab.is_visible("Invented history no. 2") and tab.value("Date known") == "2021-01-27"
  wait(1s)
  expect tab.is_visible("Pause") and tab.value("Date known") == "2021-02-20"
}
