import test_tabs { css, open_tab }
import ../model { day, overshoot, reported, tonnes_in, whole_season }

with test_tabs

test "the account adds up to the overshoot, whatever the date fished" {
  (date, share) = each(("2021-08-14", 9), ("2026-12-31", 28))
  (season, closed, known) = (whole_season(2021), day("2021-07-24"), day(date))
  tab = open_tab("/")
  tab.type("Date known", date)
  tab.type("Date fished", "2021-02-01")
  account = tab.texts(css(".account dd")).map(it => tonnes_in(it))
  late = season.landings.filter(it => closed < it.report.received <= known)
  expect account[..2] == [reported(season, closed, closed), late.sum(it => it.report.tonnes)]
  expect account[3] == -18_000 and account.sum() == overshoot(season, known)
  expect tab.texts(css(".overshoot .headline"))
    == ["{account.sum().with_commas()} t {share}% over the quota"]
}

test "the remark adds the whole season's estimate, whatever the date fished" {
  tab = open_tab("/?fished=2021-12-31")
  unreported = tonnes_in(tab.texts(css(".figures dd"))[1])
  share = F64(overshoot(whole_season(2021), day("2021-08-14")) + unreported) / 180.0
  tab.type("Date fished", "2021-02-01")
  expect tab.texts(css(".overshoot .remark")) == [
    "With {unreported.with_commas()} t thought to be unreported, it's nearer {share.to_fixed(0)}% over.",
  ]
}

test "an open season says how much is left, and a settled one that nothing is out" {
  tab = open_tab("/")
  tab.type("Date known", "2021-07-10")
  left = 18_000 - reported(whole_season(2021), day("2021-07-10"), day("2021-07-10"))
  expect tab.texts(css(".overshoot .headline")) == ["Still open {left.with_commas()} t to go"]
  expect tab.has_text(css(".overshoot"), "thought to be unreported, it's nearer")
  tab.type("Date known", "2022-07-10")
  expect tab.is_visible("No more late reports are expected.")
}

test "the buttons go to closing day, once there has been one, and to the end of the next year" {
  tab = open_tab("/")
  tab.click("Go to end of 2022")
  expect tab.value("Date known") == "2022-12-31"
  tab.click("Go to closing day")
  expect tab.value("Date known") == "2021-07-24"
  tab.type("Date known", "2021-07-23")
  expect tab.is_disabled("Go to closing day")
}
