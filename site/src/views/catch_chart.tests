import test_tabs { css, open_tab }
import ../histories { day, whole_season }
import ../model { all_within, closure, counted, reported }
import ../page_helpers { heights, is_across, is_up, last_point, tonnes_in }
import ../records { Entry, Logbook, NoSubstitute, Records }
import ../rules/fleet { Fleet }
import ../rules/landing { Figure }

with test_tabs

// The opening view has 2021 as known on 14 August, which is its 226th day.
fn each_day(height: fn(Int) -> Int) -> List<Int> {
  List.filled_by(226, at => height(day("2021-01-01") + at))
}

test "on every day, each fleet's layer is as thick as its catch, and the top one is the total" {
  (season, known) = (whole_season(2021), day("2021-08-14"))
  tab = open_tab("/")
  var below = List.filled(226, 0)
  for fleet in Fleet.all {
    layer = heights(tab, "#catch-plot .fleet-{fleet.name}")
    expect List.filled_by(layer.size, at => layer[at] - below[at])
      == each_day(fished => reported(season, fished, known, fleet: fleet))
    below = layer
  }

  expect below == each_day(fished => reported(season, fished, known))
  expect heights(tab, "#season-2021 .over") == below
  expect heights(tab, "#catch-plot .excess") == below.map(total => max(total, 18_000))
}

test "on any day, the estimate's band reaches the figure that's given for that day" {
  tab = open_tab("/?fished={each("2021-01-01", "2021-06-10", "2021-07-23")}")
  at = day(tab.value("Date fished")) - day("2021-01-01")
  expect heights(tab, "#catch-plot .estimate")[at] == tonnes_in(tab.texts(css(".figures dd"))[2])
}

test "the two tallies are what was on the books each day, with and without the deadline" {
  (season, known) = (whole_season(2021), day("2021-08-14"))
  closed = closure(season, known, draft: all_within(21)) else panic("it never closes")
  tab = open_tab("/?deadline=21")
  expect heights(tab, "#catch-plot .tally:not(.replay)")
    == each_day(today => counted(season, today, known))
  expect heights(tab, "#catch-plot .tally.replay")
    == each_day(today => counted(season, today, known, draft: all_within(21)))[..closed
      + 1
      - season.terms.opens]
}

test "a correction replaces its figure everywhere, and the scale grows to hold it"
    with Records = NoSubstitute {} {
  terms = Terms { year: 2021, opens: day("2021-01-01"), ends: day("2021-12-31"), quota: 1000 }
  entry = Entry {
    fleet: :calder,
    fished: day("2021-03-01"),
    report: Figure { received: day("2021-03-05"), tonnes: 1100 },
    corrections: [
      Figure { received: day("2021-04-01"), tonnes: 2500 },
      Figure { received: day("2021-05-01"), tonnes: 1200 },
    ],
  }

  Records.substitute.answer_next([Logbook { terms, entries: [entry] }])

  (known, weight, highest) =
    each(("2021-03-31", 1100, 1400), ("2021-04-01", 2500, 2600), ("2021-05-01", 1200, 1400))
  tab = open_tab("/?known={known}")
  for figure in [".figures div:first-child dd", ".fleets tr:last-child .reported"] {
    expect tab.texts(css(figure)) == [tonnes(weight)]
  }

  for path in [".fleet-calder", ".tally:not(.replay)"] {
    expect heights(tab, "#catch-plot {path}").last() == weight
  }

  expect tab.texts(css(".remaining")).all(it => it == tonnes(weight - 1000))
  expect tab.texts(css(".overshoot .headline b")) == [tonnes(weight - 1000)]
  expect tab.attribute(css("#catch-plot .hatched"), "viewBox") == "0 -{highest} 364 {highest}"
}

test "the axes and the handles are labeled with what they mark" {
  tab = open_tab("/?fished=2021-04-02")
  expect tab.texts(css("#catch-plot .gridline"))
    == ["0", "5,000", "10,000", "15,000", "20,000", "25,000"]
  expect tab.texts(css(".season .months span")).join(" ")
    == "Jan Feb Mar Apr May Jun Jul Aug Sep Oct Nov Dec"
  expect tab.texts(css(".handle")) == ["Known 14 Aug", "Fished 2 Apr"]

  // The shading runs from the date known to the right edge.
  expect is_across(tab, "#catch-plot .unknown", "#catch-plot", (225.0 / 364.0 + 1.0) / 2.0)

  tab.type("Date known", "2022-03-01")
  expect tab.texts(css(".handle"))[0] == "Known 1 Mar 2022 →"
}

test "the replayed tally and its closure follow each fleet's own deadline" {
  (season, known) = (whole_season(2021), day("2021-08-14"))
  draft = all_within(30).giving(:meridian, 14).exempting(:norvik)
  closed = closure(season, known, draft: draft) else panic("it never closes")
  tab = open_tab("/?deadline=30&meridian=14&norvik=exempt")
  books = each_day(today => counted(season, today, known, draft: draft))
  expect heights(tab, "#catch-plot .tally.replay") == books[..closed + 1 - season.terms.opens]
  expect tab.texts(css(".would-close")) == ["Would close {short_date(closed)}"]
}

test "the Closed label is inside the chart and below the tally, however late the closure" {
  set_time_limit(120s)

  // These close on 5 July, 5 November and 27 December.
  (history, year) = each((1, 2007), (1, 2020), (4, 2015))
  tab = open_tab("/?history={history}&known={year + 1}-01-31&fished={year}-12-31")
  books = heights(tab, "#catch-plot .tally:not(.replay)")
  scale = tab.attribute(css("#catch-plot .hatched"), "viewBox") else ""
  top = scale.cut_last(' ').1?.to_float() else panic("it has no height")
  for width in [320, 390, 690, 1280] {
    tab.resize(width, 700)
    (plot, label) = (tab.bounding_box(css("#catch-plot")), tab.bounding_box(css(".closed span")))
    expect plot.x <= label.x and label.x + label.width <= plot.x + plot.width + 0.5
    expect label.y + label.height < plot.y + plot.height
    for at, total in books {
      x = plot.x + plot.width * F64(at) / F64(books.size - 1)
      if label.x - 2.0 <= x <= label.x + label.width + 2.0 {
        expect plot.y + plot.height * (1.0 - F64(total) / top) < label.y - 2.0
      }
    }
  }
}

test "no cursor can reach the Quota label, and no number on the axis runs into it" {
  set_time_limit(120s)

  // Their quotas are 18,000 t, 18,500 t and 20,000 t.
  (year, quota) = each((2021, "18,000 t"), (2018, "18,500 t"), (2025, "20,000 t"))
  tab = open_tab("/?known={year}-01-20&fished={year}-01-01")
  expect tab.has_text(css(".quota"), quota)
  for width in [320, 1280] {
    tab.resize(width, 600)
    label = tab.bounding_box(css(".quota span"))
    expect tab.bounding_box(css(".season")).x < label.x
    expect label.x + label.width < tab.bounding_box(css("#catch-plot .cursor.fished")).x
    numbers = tab.bounding_boxes(css("#catch-plot .gridline span"))
    expect numbers.size >= 5 and not numbers.any(it => it.overlaps(label))
  }
}

test "the chart stacks the fleets up to the reported catch, with the estimate on top" {
  tab = open_tab("/")
  (season, known) = (whole_season(2021), day("2021-08-14"))
  expect last_point(tab, "#catch-plot .fleet-skerry")
    == (225, reported(season, known, known, fleet: :skerry))
  expect last_point(tab, "#catch-plot .fleet-meridian") == (225, reported(season, known, known))
  expect last_point(tab, "#catch-plot .excess") == (225, reported(season, known, known))
  expect last_point(tab, "#catch-plot .estimate")
    == (225, tonnes_in(tab.texts(css(".figures dd"))[2]))

  // The tally is of what had been received on each day, and not of what had been fished.
  tally = tab.attribute(css("#catch-plot .tally:not(.replay)"), "d") else ""
  expect tally.contains(" L204,{reported(season, known, day("2021-07-24"))} ")
}

test "the quota, the closures and the cursors are drawn where they belong" {
  tab = open_tab("/?fished=2021-04-02")
  would_close = closure(whole_season(2021), day("2021-08-14"), draft: all_within(7)) else 0
  expect tab.attribute(css("#catch-plot .hatched"), "viewBox") == "0 -25200 364 25200"
  for marker in [".quota", ".closure", ".would-close"] {
    expect is_up(tab, marker, "#catch-plot", 18_000.0 / 25_200.0)
  }

  expect is_across(tab, ".closure", "#catch-plot", 204.0 / 364.0)
  expect is_across(tab, ".would-close", "#catch-plot", F64(would_close - day("2021-01-01")) / 364.0)
  expect is_across(tab, "#catch-plot .known", "#catch-plot", 225.0 / 364.0)
  expect is_across(tab, "#catch-plot .fished", "#catch-plot", 0.25)
  expect is_across(tab, ".delays .fished", ".delays .plot", 0.25)
  expect is_up(tab, ".delays .deadline", ".delays .plot", 7.0 / 120.0)
}

test "the closure shows from the day that the tally reaches the quota" {
  season = whole_season(2021)
  expect reported(season, season.terms.ends, day("2021-07-23")) < season.terms.quota
  expect reported(season, season.terms.ends, day("2021-07-24")) >= season.terms.quota

  tab = open_tab("/")
  tab.type("Date known", "2021-07-24")
  expect tab.texts(css(".closed")) == ["Closed 24 Jul"]
  tab.type("Date known", "2021-07-23")
  expect tab.count(css(".closure, .closed")) == 0
}
