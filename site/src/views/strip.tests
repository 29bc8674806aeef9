import test_tabs { css, open_tab }
import ../histories { day, over_without_closing, whole_season }
import ../model { reported }
import ../page_helpers { heights, is_across, last_point }

with test_tabs

test "the strip shows each season as it was known, and none that hadn't opened" {
  tab = open_tab("/")
  expect tab.count(css(".thumbnail")) == 16
  expect last_point(tab, "#season-2021 .over")
    == (225, reported(whole_season(2021), day("2021-08-14"), day("2021-08-14")))
  expect last_point(tab, "#season-2006 .within") == (364, whole_season(2006).terms.quota)

  expect last_point(tab, "#season-2021 .estimate") == last_point(tab, "#catch-plot .estimate")

  tab.type("Date known", "2008-03-01")
  expect tab.count(css(".thumbnail")) == 3
  expect tab.texts(css(".excess")) == [2006, 2007].map(year => {
    season = whole_season(year)
    share = F64(reported(season, season.terms.ends, day("2008-03-01"))) / F64(season.terms.quota)
    "+{(100.0 * share - 100.0).to_fixed(0)}%"
  })
}

test "the strip keeps a season's estimate into the next year, while its reports are still out" {
  tab = open_tab("/?history={over_without_closing}&known=2024-02-20&fished=2023-12-31")
  expect heights(tab, "#season-2023 .estimate") == heights(tab, "#catch-plot .estimate")
  expect last_point(tab, "#season-2023 .estimate") > last_point(tab, "#season-2023 .over")

  // Its scale is one and a half times the quota of 23,000 t.
  expect tab.attribute(css("#season-2023 .hatched"), "viewBox") == "0 -34500 364 34500"
}

test "each cursor crosses the strip in its own season" {
  tab = open_tab("/?known=2019-07-02&fished=2010-07-02")
  expect is_across(tab, ".seasons .unknown", ".seasons", (13.5 / 21.0 + 1.0) / 2.0)
  expect is_across(tab, ".seasons .known", "#season-2019", 0.5)
  expect is_across(tab, ".seasons .fished", "#season-2010", 0.5)
}

test "zooming keeps the date known, unless the season hadn't opened by then" {
  tab = open_tab("/")
  tab.click("Zoom into 2009")
  expect (tab.value("Date fished"), tab.value("Date known")) == ("2009-12-31", "2021-08-14")
  tab.click("Zoom into 2024")
  expect (tab.value("Date fished"), tab.value("Date known")) == ("2024-12-31", "2024-12-31")
}
