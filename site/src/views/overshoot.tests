import test_tabs { css, open_tab }
import ../histories { day, over_without_closing, under_without_closing, whole_season }
import ../model { closure, overshoot, reported }
import ../page_helpers { tonnes_in }

with test_tabs

test "the account adds up to the overshoot, whatever the date fished" {
  (date, share) = each(("2021-08-14", 9), ("2026-12-31", 28))
  (season, closed, known) = (whole_season(2021), day("2021-07-24"), day(date))
  tab = open_tab("/")
  tab.type("Date known", date)
  tab.type("Date fished", "2021-02-01")
  account = tab.texts(css(".account dd")).map(it => tonnes_in(it))
  late = season.landings.filter(it => closed < it.report.received <= known)
  expect account[..2] == [reported(season, closed, closed), late.sum(it => it.report.tonnes)]
  expect account[3] == -18_000 and account.sum() == overshoot(season, known)
  expect tab.texts(css(".overshoot .headline"))
    == ["{account.sum().with_commas()} t {share}% over the quota"]
}

test "the remark adds the whole season's estimate, whatever the date fished" {
  tab = open_tab("/?fished=2021-12-31")
  unreported = tonnes_in(tab.texts(css(".figures dd"))[1])
  share = F64(overshoot(whole_season(2021), day("2021-08-14")) + unreported) / 180.0
  tab.type("Date fished", "2021-02-01")
  expect tab.texts(css(".overshoot .remark")) == [
    "With {unreported.with_commas()} t thought to be unreported, it's nearer {share.to_fixed(0)}% over.",
  ]
}

test "an open season says how much is left, and a settled one that nothing is out" {
  tab = open_tab("/")
  tab.type("Date known", "2021-07-10")
  left = 18_000 - reported(whole_season(2021), day("2021-07-10"), day("2021-07-10"))
  expect tab.texts(css(".overshoot .headline")) == ["Still open {left.with_commas()} t to go"]
  expect tab.has_text(css(".overshoot"), "thought to be unreported, it's nearer")
  tab.type("Date known", "2022-07-10")
  expect tab.is_visible("No more late reports are expected.")
}

test "the buttons go to closing day, once there has been one, and to the end of the next year" {
  tab = open_tab("/")
  tab.click("Go to end of 2022")
  expect tab.value("Date known") == "2022-12-31"
  tab.click("Go to closing day")
  expect tab.value("Date known") == "2021-07-24"
  tab.type("Date known", "2021-07-23")
  expect tab.is_disabled("Go to closing day")
}

test "a season that never closes is open until its last day, and then under the quota" {
  season = whole_season(2009, history: under_without_closing)
  expect closure(season, day("2026-12-31")) is none

  (known, verdict, words) = each(
    ("2009-12-30", "Still open", "to go"),
    ("2009-12-31", "None", "under the quota"),
    ("2026-12-31", "None", "under the quota"),
  )
  left = season.terms.quota - reported(season, season.terms.ends, day(known))
  tab = open_tab("/?history={under_without_closing}&fished=2009-12-31&known={known}")
  expect tab.texts(css(".overshoot .headline")) == ["{verdict} {left.with_commas()} t {words}"]
  expect tab.texts(css(".account dd")).sum(it => tonnes_in(it)) == -left
  expect tab.is_visible("No more late reports are expected.") == (known == "2026-12-31")
  expect tab.is_disabled("Go to closing day") and tab.count(css(".closure")) == 0
  expect tab.count(css("#season-2009 .excess")) == 0 and tab.count(css("#season-2008 .excess")) == 1
}

test "late reports can take a season over its quota though it never closed" {
  (season, known) = (whole_season(2023, history: over_without_closing), day("2024-12-31"))
  expect closure(season, known) is none

  tab = open_tab("/?history={over_without_closing}&fished=2023-12-31&known=2024-12-31")
  expect tab.texts(css(".overshoot .headline"))
    == ["{overshoot(season, known).with_commas()} t 11% over the quota"]
  expect tab.texts(css(".account dt"))[0] == "Counted by 31 Dec"
  expect tab.texts(css(".account dd")).sum(it => tonnes_in(it)) == overshoot(season, known)
  expect tab.is_disabled("Go to closing day") and tab.count(css(".closure")) == 0
}

test "a fleet's first batch of reports doesn't make it look as if the quota had gone by February" {
  (season, known) = (whole_season(2006, history: 43), day("2006-02-25"))
  expect 3 * reported(season, known, day("2026-12-31")) < season.terms.quota

  tab = open_tab("/?history=43&fished=2006-12-31&known=2006-02-25")
  expect tab.has_text(css(".overshoot .remark"), "it's within the quota.")
}
