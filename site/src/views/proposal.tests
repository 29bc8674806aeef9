import test_tabs { css, open_tab }
import ../model { closure, day, last_point, overshoot, reported, whole_season }

with test_tabs

test "a deadline's closure and overshoot come from the reports received by the date known" {
  (date, deadline) = (each("2021-08-14", "2024-01-01"), each(0, 30))
  (season, known) = (whole_season(2021), day(date))
  closed = closure(season, known, deadline: deadline) else panic("it never closes")
  left = overshoot(season, known, deadline: deadline)
  spared = overshoot(season, known) - left

  tab = open_tab("/")
  tab.type("Date known", date)
  tab.type("Reporting deadline", "{deadline}")
  expect tab.texts(css(".proposal .headline"))
    == ["Closes {short_date(closed)} {day("2021-07-24") - closed} days sooner"]
  expect tab.texts(css(".effect"))[0].starts_with(
    "{spared.with_commas()} t stays in the sea, leaving an overshoot of {left.with_commas()} t"
  )
  expect tab.count(css(".proposal .remark")) == (if date == "2021-08-14" { 1 } else { 0 })

  expect tab.texts(css(".would-close")) == ["Would close {short_date(closed)}"]
  (x, y) = last_point(tab, "path.replay")
  expect x == closed - season.terms.opens and y >= 18_000
  expect last_point(tab, "path.level") == (x, reported(season, closed, known))
}

test "a replay doesn't use reports that were still out, though a deadline would have brought them" {
  expect closure(whole_season(2021), day("2026-12-31"), deadline: 7) is some(it)
    and it < day("2021-07-23")
  tab = open_tab("/")
  tab.type("Date known", "2021-07-23")
  expect tab.texts(css(".proposal .headline")) == ["Too soon to say"]
  expect tab.count(css(".would-close")) == 0
}

test "a deadline that's too loose to matter changes nothing" {
  season = whole_season(2006)
  expect closure(season, day("2021-08-14"), deadline: 90) == closure(season, day("2021-08-14"))
  tab = open_tab("/")
  tab.click("Zoom into 2006")
  tab.type("Reporting deadline", "90")
  expect tab.has_text(css(".proposal .headline"), "the same day")
  expect tab.is_visible("The reported catch would be the same.")
}
