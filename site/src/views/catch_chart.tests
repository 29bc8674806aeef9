import test_tabs { css, open_tab }
import ../model {
  closure, counted, day, exempt, heights, is_across, reported, tonnes_in, whole_season,
}
import ../records { Entry, Logbook, NoSubstitute, Records }
import ../rules/landing { Figure }

with test_tabs

// The opening view has 2021 as known on 14 August, which is its 226th day.
fn each_day(height: fn(Int) -> Int) -> List<Int> {
  List.filled_by(226, at => height(day("2021-01-01") + at))
}

test "on every day, each fleet's layer is as thick as its catch, and the top one is the total" {
  (season, known) = (whole_season(2021), day("2021-08-14"))
  tab = open_tab("/")
  var below = List.filled(226, 0)
  for fleet in Fleet.all {
    layer = heights(tab, "#catch-plot .fleet-{fleet.name}")
    expect List.filled_by(layer.size, at => layer[at] - below[at])
      == each_day(fished => reported(season, fished, known, fleet: fleet))
    below = layer
  }

  expect below == each_day(fished => reported(season, fished, known))
  expect heights(tab, "#season-2021 .over") == below
  expect heights(tab, "#catch-plot .excess") == below.map(total => max(total, 18_000))
}

test "on any day, the estimate's band reaches the figure that's given for that day" {
  tab = open_tab("/?fished={each("2021-01-01", "2021-06-10", "2021-07-23")}")
  at = day(tab.value("Date fished")) - day("2021-01-01")
  expect heights(tab, "#catch-plot .estimate")[at] == tonnes_in(tab.texts(css(".figures dd"))[2])
}

test "the two tallies are what was on the books each day, with and without the deadline" {
  (season, known) = (whole_season(2021), day("2021-08-14"))
  closed = closure(season, known, deadline: 21) else panic("it never closes")
  tab = open_tab("/?deadline=21")
  expect heights(tab, "#catch-plot .tally:not(.replay)")
    == each_day(today => counted(season, today, known))
  expect heights(tab, "#catch-plot .tally.replay")
    == each_day(today => counted(season, today, known, deadline: 21))[..closed
      + 1
      - season.terms.opens]
}

test "a correction replaces its figure everywhere, and the scale grows to hold it"
    with Records = NoSubstitute {} {
  terms = Terms { year: 2021, opens: day("2021-01-01"), ends: day("2021-12-31"), quota: 1000 }
  entry = Entry {
    fleet: :calder,
    fished: day("2021-03-01"),
    report: Figure { received: day("2021-03-05"), tonnes: 1100 },
    corrections: [
      Figure { received: day("2021-04-01"), tonnes: 2500 },
      Figure { received: day("2021-05-01"), tonnes: 1200 },
    ],
  }

  Records.substitute.answer_next([Logbook { terms, entries: [entry] }])

  (known, weight, highest) =
    each(("2021-03-31", 1100, 1400), ("2021-04-01", 2500, 2600), ("2021-05-01", 1200, 1400))
  tab = open_tab("/?known={known}")
  for figure in [".figures div:first-child dd", ".fleets tr:last-child .reported"] {
    expect tab.texts(css(figure)) == [tonnes(weight)]
  }

  for path in [".fleet-calder", ".tally:not(.replay)"] {
    expect heights(tab, "#catch-plot {path}").last() == weight
  }

  expect tab.texts(css(".remaining")).all(it => it == tonnes(weight - 1000))
  expect tab.texts(css(".overshoot .headline b")) == [tonnes(weight - 1000)]
  expect tab.attribute(css("#catch-plot .hatched"), "viewBox") == "0 -{highest} 364 {highest}"
}

test "the axes and the handles are labeled with what they mark" {
  tab = open_tab("/?fished=2021-04-02")
  expect tab.texts(css("#catch-plot .gridline"))
    == ["0", "5,000", "10,000", "15,000", "20,000", "25,000"]
  expect tab.texts(css(".season .months span")).join(" ")
    == "Jan Feb Mar Apr May Jun Jul Aug Sep Oct Nov Dec"
  expect tab.texts(css(".handle")) == ["Known 14 Aug", "Fished 2 Apr"]

  // The shading runs from the date known to the right edge.
  expect is_across(tab, "#catch-plot .unknown", "#catch-plot", (225.0 / 364.0 + 1.0) / 2.0)

  tab.type("Date known", "2022-03-01")
  expect tab.texts(css(".handle"))[0] == "Known 1 Mar 2022 →"
}

test "the replayed tally and its closure follow each fleet's own deadline" {
  (season, known) = (whole_season(2021), day("2021-08-14"))
  except: List<(Fleet, Int)> = [(:meridian, 14), (:norvik, exempt)]
  closed = closure(season, known, deadline: 30, except: except) else panic("it never closes")
  tab = open_tab("/?deadline=30&meridian=14&norvik=exempt")
  books = each_day(today => counted(season, today, known, deadline: 30, except: except))
  expect heights(tab, "#catch-plot .tally.replay") == books[..closed + 1 - season.terms.opens]
  expect tab.texts(css(".would-close")) == ["Would close {short_date(closed)}"]
}
