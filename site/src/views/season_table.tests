import test_tabs { BrowserTab, css, open_tab }
import ../histories { day, over_without_closing, whole_season }
import ../model { all_within, closure, no_draft, overshoot }
import ../page_helpers { tonnes_in }
import ../records { Entry, Logbook, NoSubstitute, Records }
import ../rules/calendar { date_of, day_of, short_date }
import ../rules/invent { invent }
import ../rules/landing { Figure }
import ../rules/season { Terms }

with test_tabs

test "the table has a row for each season that had ended, which leads to that season" {
  (season, known) = (whole_season(2007), day("2008-06-01"))
  tab = open_tab("/")
  tab.type("Date known", "2008-06-01")
  cells = tab.texts(css(".season-table tbody td, .season-table tbody th"))
  expect cells.size == 12
  expect cells[..6] == [
    "2007",
    "{season.terms.quota.with_commas()} t",
    short_date(closure(season, known) else 0),
    "{overshoot(season, known).with_commas()} t",
    short_date(closure(season, known, draft: all_within(7)) else 0),
    "{overshoot(season, known, draft: all_within(7)).with_commas()} t",
  ]

  tab.click("Show 2006")
  expect tab.is_visible("The 2006 season") and tab.is_focused("Zoom into 2006")
}

test "the table doesn't say that a replay never closes while reports are still out" {
  season = whole_season(2023, history: over_without_closing)
  expect closure(season, day("2023-12-31"), draft: all_within(7)) is none
  expect closure(season, day("2024-12-31"), draft: all_within(7)) is not none

  tab = open_tab("/?history={over_without_closing}&known=2023-12-31")
  expect tab.texts(css(".season-table tbody tr"))[0] == "2023 23,000 t Never 0 t Too soon 0 t"
}

test "the table follows the deadline, and sorts closures by how early in the year they came" {
  (seasons, known) = (invent(1).seasons[..15].list(), day("2021-03-01"))
  tab = open_tab("/?known=2021-03-01")
  tab.type("Treaty deadline", "30")
  (column, draft, cell) = each(("Closed", no_draft, 3), ("Would close", all_within(30), 5))
  tab.click(column)
  closures = seasons
    .map(it => closure(it, known, draft: draft) else panic("it never closes"))
    .sorted_by(closed => (date_of(closed).month, date_of(closed).day))
  expect tab.texts(css(".season-table tbody tr > :nth-child({cell})"))
    == closures.map(it => short_date(it))
}

test "a leap year's closure sorts by its date" {
  tab = open_tab("/?history=202&known=2026-12-31")
  tab.click("Closed")
  expect tab.texts(css(".season-table tbody tr > :nth-child(3)"))[..6]
    == ["16 Jul", "22 Jul", "22 Jul", "22 Jul", "22 Jul", "23 Jul"]
}

// Each season from 2006 has one landing, which is over the quota. It's fished within a few days of
// 29 February, and reported within a few more, so that dates often tie or are a day apart.
type Nearby = Int where 0 <= it <= 4

fn closing_around_leap_day(seasons: [(Nearby, Nearby); 7]) -> List<Logbook> {
  List.filled_by(seasons.size, at => {
    (year, (late, delay)) = (2006 + at, seasons[at])
    fished = day_of(year, 2, 27) + late
    report = Figure { received: fished + delay, tonnes: 2000 }
    Logbook {
      terms: Terms { year, opens: day_of(year, 1, 1), ends: day_of(year, 12, 31), quota: 1000 },
      entries: [Entry { fleet: :skerry, fished, report }],
    }
  })
}

test "a column of dates is sorted as it reads" (seasons: [(Nearby, Nearby); 7])
    with Records = NoSubstitute {} {
  Records.substitute.answer_next(closing_around_leap_day(seasons))
  calendar = List.filled_by(366, at => short_date(day("2000-01-01") + at))
  tab = open_tab("/?deadline=1")
  for (column, cell) in [("Closed", 3), ("Would close", 5)] {
    tab.click(column)
    dates = tab.texts(css(".season-table tbody tr > :nth-child({cell})"))
    expect dates.size == 7
    expect dates == dates.sorted_by(date => calendar.find(date) else panic("that isn't a date"))
  }
}

// Each row's season and its "Would close", from the top.
fn replayed_closures(tab: BrowserTab) -> List<Text> {
  years = tab.texts(css(".season-table tbody tr > :nth-child(1)"))
  closures = tab.texts(css(".season-table tbody tr > :nth-child(5)"))
  List.filled_by(years.size, at => "{years[at]} {closures[at]}")
}

test "a replay that never closes is last, whichever way the table is sorted" {
  tab = open_tab("/?history={over_without_closing}&known=2026-12-31&deadline=90")
  tab.click("Would close")
  earliest_first = replayed_closures(tab)
  expect earliest_first[0] == "2009 16 Jul"
  expect earliest_first[18..] == ["2015 26 Nov", "2023 Never"]

  tab.click("Would close")
  latest_first = replayed_closures(tab)
  expect (latest_first[0], latest_first[19]) == ("2015 26 Nov", "2023 Never")
}

test "the table stays sorted when the deadline changes" {
  tab = open_tab("/?history={over_without_closing}&known=2026-12-31&deadline=90")
  tab.click("Would close")
  tab.type("Treaty deadline", "7")
  closures = replayed_closures(tab)
  expect (closures[0], closures[19]) == ("2024 21 Jun", "2023 5 Dec")
}

test "every figure and heading in the table of seasons is in sight on a phone, and it still sorts" {
  set_time_limit(120s)

  // This has the longest cells, such as "Too soon".
  tab = open_tab("/?history={over_without_closing}&known=2023-12-31&corrections=yes")
  for width in [320, 390, 600, 680, 720] {
    tab.resize(width, 740)
    expect not tab.overflows_horizontally(
      css("html, .season-table, .season-table td, .season-table th span")
    )
    cells = tab.bounding_boxes(css(".season-table :is(th, td)"))
    expect cells.size == 6 * 19 and cells.all(it => 0.0 <= it.x and it.x + it.width <= F64(width))

    // Each figure is in line with its heading.
    for at in 0..6 { expect cells[6 + at].x == cells[at].x }
  }

  tab.resize(390, 740)
  tab.click("Would overshoot")
  overshoots = tab.texts(css(".season-table tbody tr > :last-child")).map(it => tonnes_in(it))
  expect overshoots == overshoots.sorted()
}
