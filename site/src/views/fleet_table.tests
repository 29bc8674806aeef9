import test_tabs { css, open_tab }
import ../model { day, reported, tonnes_in, whole_season }

with test_tabs

test "each fleet has its own catch, and every column adds up to the figure above the chart" {
  (fished, known) = each(("2021-07-24", "2021-08-14"), ("2013-04-02", "2013-04-30"))
  tab = open_tab("/")
  tab.type("Date fished", fished)
  tab.type("Date known", known)
  season = whole_season(fished.first_bytes(4).to_int() else panic("it has no year"))
  expect tab.texts(css(".fleets .reported"))[..5].map(it => tonnes_in(it))
    == Fleet.all.reversed().map(fleet => reported(season, day(fished), day(known), fleet: fleet))
  expect tab.texts(css(".fleets .name"))[0].starts_with("Meridian freezers")

  for at, name in ["reported", "unreported", "together"] {
    column = tab.texts(css(".fleets .{name}")).map(it => tonnes_in(it))
    expect column[..5].sum() == column[5]
    expect column[5] == tonnes_in(tab.texts(css(".figures dd"))[at])
  }
}

test "delays are learned only from the reports that had arrived" {
  tab = open_tab("/")
  tab.click("Zoom into 2006")
  tab.type("Date known", "2006-01-25")
  expect tab.texts(css(".delay"))[..2] == ["Not heard from", "Not heard from"]

  // With every report in, the usual delay is the plain median.
  tab.type("Date known", "2008-01-01")
  delays = whole_season(2006).landings
    .filter(it => it.fleet == :meridian)
    .map(it => it.report.received - it.fished)
    .sorted()
  expect tab.texts(css(".delay"))[0] == "{delays[(delays.size - 1) / 2]} days"
}
