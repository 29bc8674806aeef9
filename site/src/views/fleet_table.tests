import test_tabs { css, open_tab }
import ../histories { day, whole_season }
import ../model { reported, rounds_to, shares, unreported }
import ../page_helpers { tonnes_in }
import ../rules/calendar { year_of }
import ../rules/invent { invent }

with test_tabs

test "each fleet has its own catch, and every column adds up to the figure above the chart" {
  (fished, known) = each(("2021-07-24", "2021-08-14"), ("2013-04-02", "2013-04-30"))
  tab = open_tab("/")
  tab.type("Date fished", fished)
  tab.type("Date known", known)
  season = whole_season(fished.first_bytes(4).to_int() else panic("it has no year"))
  expect tab.texts(css(".fleets .reported"))[..5].map(it => tonnes_in(it))
    == Fleet.all.reversed().map(fleet => reported(season, day(fished), day(known), fleet: fleet))
  expect tab.texts(css(".fleets .name"))[0].starts_with("Meridian freezers")

  for at, name in ["reported", "unreported", "together"] {
    column = tab.texts(css(".fleets .{name}")).map(it => tonnes_in(it))
    expect column[..5].sum() == column[5]
    expect column[5] == tonnes_in(tab.texts(css(".figures dd"))[at])
  }
}

test "delays are learned only from the reports that had arrived" {
  tab = open_tab("/")
  tab.click("Zoom into 2006")
  tab.type("Date known", "2006-01-25")
  expect tab.texts(css(".delay"))[..2] == ["Not heard from", "Not heard from"]

  // With every report in, the usual delay is the plain median.
  tab.type("Date known", "2008-01-01")
  delays = whole_season(2006).landings
    .filter(it => it.fleet == :meridian)
    .map(it => it.report.received - it.fished)
    .sorted()
  expect tab.texts(css(".delay"))[0] == "{delays[(delays.size - 1) / 2]} days"
}

test "each fleet has its own estimate and usual delay, as the model works them out" {
  (fished, known) = each(
    ("2021-07-24", "2021-08-14"),
    ("2021-06-10", "2021-08-14"),
    ("2006-12-31", "2006-04-20"),
    ("2013-01-20", "2013-01-25"),
    ("2007-12-31", "2008-01-10"),
  )
  (history, year) = (invent(1).seasons, year_of(day(fished)))
  tab = open_tab("/?fished={fished}&known={known}")
  (estimates, delays) = (tab.texts(css(".fleets .unreported")), tab.texts(css(".delay")))
  for row, fleet in Fleet.all.reversed() {
    exact = unreported(history, year, day(fished), day(known), fleet)
    expect rounds_to(exact, tonnes_in(estimates[row]))

    // In January 2013, exactly half of Meridian's reports had taken 68 days or less.
    usual = shares(history, year, day(known), fleet).count(share => share < 0.499999)
    expect delays[row] == usual.with_noun("day", "days")
    expect tab.texts(css(".fleets .name"))[row].starts_with(fleet.title)
  }
}

test "a fleet that hasn't been heard from has no estimate, and adds nothing to the totals" {
  tab = open_tab("/?history=1&known=2006-02-05&fished=2006-02-05")
  for name in ["unreported", "together"] {
    column = tab.texts(css(".fleets .{name}"))
    expect column[..2] == ["Unknown", "Unknown"]
    expect column[2..5].sum(it => tonnes_in(it)) == tonnes_in(column[5])
  }

  expect tab.texts(css(".fleets tbody tr")).last() == "All fleets – 1,144 t 285 t 1,429 t"
}

test "a fleet that's known from earlier seasons has an estimate before its first report of this one" {
  tab = open_tab("/?known=2007-01-20&fished=2007-01-20")
  expect tab.texts(css(".fleets .reported"))[0] == "0 t"
  expect tonnes_in(tab.texts(css(".fleets .unreported"))[0]) > 0
}
