import test_tabs { BrowserTab, css, open_tab, wait }
import ../histories { day, in_hindsight, over_without_closing, under_without_closing, whole_season }
import ../model { all_within, closure, counted, overshoot, reported }
import ../page_helpers { heights, last_point, the_box }

with test_tabs

test "a deadline's closure and overshoot come from the reports received by the date known" {
  (date, deadline) = (each("2021-08-14", "2024-01-01"), each(0, 30))
  (season, known) = (whole_season(2021), day(date))
  closed = closure(season, known, draft: all_within(deadline)) else panic("it never closes")
  left = overshoot(season, known, draft: all_within(deadline))
  spared = overshoot(season, known) - left

  tab = open_tab("/")
  tab.type("Date known", date)
  tab.type("Reporting deadline", "{deadline}")
  expect tab.texts(css(".season-replay .headline"))
    == ["Closes {short_date(closed)} {day("2021-07-24") - closed} days sooner"]
  share = (F64(left) / 180.0).to_fixed(0)
  expect tab.texts(css(".effect")) == [
    "{spared.with_commas()} t stays in the sea, leaving an overshoot of {left.with_commas()} t ({share}%).",
  ]
  expect tab.count(css(".season-replay .remark")) == (if date == "2021-08-14" { 1 } else { 0 })

  expect tab.texts(css(".would-close")) == ["Would close {short_date(closed)}"]
  (x, y) = last_point(tab, "path.replay")
  expect x == closed - season.terms.opens and y >= 18_000
  expect last_point(tab, "path.level") == (x, reported(season, closed, known))
}

test "a replay doesn't use reports that were still out, though a deadline would have brought them" {
  expect closure(whole_season(2021), day("2026-12-31"), draft: all_within(7)) is some(it)
    and it < day("2021-07-23")
  tab = open_tab("/")
  tab.type("Date known", "2021-07-23")
  expect tab.texts(css(".season-replay .headline")) == ["Too soon to say"]
  expect tab.count(css(".would-close")) == 0
}

test "a deadline that's too loose to matter changes nothing" {
  season = whole_season(2006)
  expect closure(season, day("2021-08-14"), draft: all_within(90))
    == closure(season, day("2021-08-14"))
  tab = open_tab("/")
  tab.click("Zoom into 2006")
  tab.type("Reporting deadline", "90")
  expect tab.has_text(css(".season-replay .headline"), "the same day")
  expect tab.is_visible("The reported catch would be the same.")
}

test "a replay says that there's no closure only once the season is over and its reports are in" {
  season = whole_season(2009, history: under_without_closing)
  expect closure(season, day("2026-12-31"), draft: all_within(7)) is none

  (known, verdict) = each(
    ("2009-12-30", "Too soon to say"),
    ("2009-12-31", "Too soon to say"),
    ("2010-12-31", "No closure"),
  )
  tab = open_tab("/?history={under_without_closing}&fished=2009-12-31&known={known}")
  expect tab.texts(css(".season-replay .headline")) == [verdict]
  expect tab.count(css(".would-close")) == 0
}

test "it's too soon to say on the first day of the record, when nothing is thought to be out" {
  tab = open_tab("/?fished=2006-01-01&known=2006-01-01")
  expect tab.is_visible("Nothing is thought to be unreported yet.")
  expect tab.texts(css(".season-replay .headline")) == ["Too soon to say"]
}

test "a deadline can close a season that really stayed open" {
  season = whole_season(2023, history: over_without_closing)
  closed = closure(season, day("2024-12-31"), draft: all_within(7)) else panic("it never closes")
  tab = open_tab("/?history={over_without_closing}&fished=2023-12-31&known=2024-12-31")
  expect tab.texts(css(".season-replay .headline"))
    == ["Closes {short_date(closed)} instead of staying open"]
}

test "a season that's shown over its quota isn't also said not to have reached it" {
  known = each("2024-02-20", "2024-12-31")
  tab = open_tab("/?history={over_without_closing}&fished=2023-12-31&known={known}&deadline=90")
  expect tab.has_text(css(".overshoot .headline"), "over the quota")
  expect tab.has_text(css(".effect"), "the quota by 31 Dec")
}

test "a replay that doesn't close names the last day that it judged, and is under the quota by then" {
  set_time_limit(120s)
  (history, year) = each((over_without_closing, 2023), (under_without_closing, 2009))
  season = whole_season(year, history: history)
  tab = open_tab("/?history={history}&fished={year}-12-31&known={year}-12-31")
  for deadline in [0, 30, 90] {
    tab.type("Reporting deadline", "{deadline}")
    for known in season.terms.ends - 40..season.terms.ends + 160 by 20 {
      tab.type("Date known slider", "{known}")
      judged = min(known, season.terms.ends)
      expect tab.has_text(css(".effect"), "the quota by {short_date(judged)}")
        == (closure(season, known, draft: all_within(deadline)) is none)
    }
  }
}

test "the season's replay follows the exceptions" {
  (link, headline, words) = each(
    (
      "{in_hindsight}&deadline=7&meridian=exempt",
      "Closes 18 Jul 6 days sooner",
      "586 t stays in the sea, leaving an overshoot of 4,476 t (25%).",
    ),
    (
      "/?history=202&known=2026-12-31&fished=2023-12-31&deadline=90&meridian=7",
      "Closes 21 Dec instead of staying open",
      "1,065 t stays in the sea, leaving an overshoot of 1,548 t (7%).",
    ),
  )
  tab = open_tab(link)
  expect tab.texts(css(".season-replay .headline")) == [headline]
  expect tab.texts(css(".effect")) == [words]
}

// What's said of the closure under the draft, and then under the rival.
fn verdicts(tab: BrowserTab) -> List<Text> {
  tab.texts(css(".season-replay .headline b, .under-rival b"))
}

test "the rival's closing date is given with its deadlines, and only if there's a rival" {
  tab = open_tab(
    "{in_hindsight}&deadline=14&meridian=0&tessaly=0&norvik=exempt&skerry=exempt&rival=7"
  )
  expect verdicts(tab) == ["Closes 22 Jun", "closes 27 Jun"]
  expect tab.texts(css(".under-rival small")) == ["Report within 7 days"]

  tab.click("Swap the two")
  expect verdicts(tab) == ["Closes 27 Jun", "closes 22 Jun"]
  expect tab.texts(css(".under-rival small")) == [
    "Report within 14 days. Exceptions: Meridian 0 days, Tessaly 0 days, Norvik exempt, Skerry exempt",
  ]

  tab.click("Drop the rival")
  expect tab.count(css(".under-rival")) == 0
}

test "both closing dates follow the date known, and are marked while reports are out" {
  tab = open_tab(
    "/?history=1&known=2021-08-14&fished=2021-07-24&deadline=30&meridian=14&skerry=exempt&rival=7"
  )
  expect verdicts(tab) == ["Closes 15 Jul", "closes 6 Jul"]
  expect tab.is_visible("Reports are still out, and they may bring either closure forward.")

  tab.type("Date known", "2026-12-31")
  expect verdicts(tab) == ["Closes 4 Jul", "closes 27 Jun"]
  expect tab.count(css(".season-replay .remark")) == 0
}

test "a rival can close a season that the draft doesn't, or leave one open" {
  (season, known) = (whole_season(2023, history: over_without_closing), day("2024-02-20"))
  closed = closure(season, known, draft: all_within(0)) else panic("it never closes")
  tab = open_tab(
    "/?history={over_without_closing}&fished=2023-12-31&known=2024-02-20&deadline=90&rival=0"
  )
  expect verdicts(tab) == ["Too soon to say", "closes {short_date(closed)}"]
  expect tab.is_visible("Reports are still out, and they may bring that closure forward.")

  tab.click("Swap the two")
  expect tab.texts(css(".under-rival b")) == ["too soon to say"]
  tab.type("Date known", "2024-12-31")
  expect tab.texts(css(".under-rival b")) == ["no closure"]
}

fn replay(tab: BrowserTab) -> Text {
  tab.texts(css(".season-replay .headline, .effect")).join(". ")
}

test "ticking the box closes a season sooner, and leaves the chart of delays alone" {
  tab = open_tab(in_hindsight)
  expect not tab.is_checked(the_box)
  expect replay(tab)
    == "Closes 27 Jun 27 days sooner. 3,412 t stays in the sea, leaving an overshoot of 1,650 t (9%)."
  delays = tab.texts(css(".delays"))
  expect tab.has_text(css(".delays"), " 274 of the 462 received")

  tab.click(the_box)
  expect replay(tab)
    == "Closes 22 Jun 32 days sooner. 4,126 t stays in the sea, leaving an overshoot of 936 t (5%)."
  expect tab.texts(css(".delays")) == delays

  wait(1s)
  expect tab.address() == "{in_hindsight}&deadline=7&corrections=yes"
  afresh = open_tab(tab.address())
  expect afresh.is_checked(the_box) and replay(afresh) == replay(tab)
}

test "only the corrections received by the date known are covered, in the words and on the chart" {
  tab = open_tab("{in_hindsight}&corrections=yes")
  tab.type("Date known", "2021-08-14")
  expect replay(tab)
    == "Closes 5 Jul 19 days sooner. 1,063 t stays in the sea, leaving an overshoot of 510 t (3%)."
  expect tab.texts(css(".would-close")) == ["Would close 5 Jul"]
  (season, known) = (whole_season(2021), day("2021-08-14"))
  expect heights(tab, "path.replay") == List.filled_by(
    186,
    at => counted(
      season,
      season.terms.opens + at,
      known,
      draft: all_within(7).covering_corrections(),
    ),
  )

  tab.click(the_box)
  expect verdicts(tab) == ["Closes 6 Jul"]
}

test "clearing the exceptions leaves the box ticked" {
  tab = open_tab("{in_hindsight}&deadline=30&meridian=14&skerry=exempt&corrections=yes")
  expect replay(tab)
    == "Closes 1 Jul 23 days sooner. 2,804 t stays in the sea, leaving an overshoot of 2,258 t (13%)."
  tab.click("Clear exceptions")
  expect tab.is_checked(the_box)
  expect replay(tab)
    == "Closes 7 Jul 17 days sooner. 1,910 t stays in the sea, leaving an overshoot of 3,152 t (18%)."
}

test "covering corrections can leave no overshoot at all" {
  tab = open_tab("/?known=2026-12-31&fished=2010-12-31&deadline=0&corrections=yes")
  expect replay(tab)
    == "Closes 17 Aug 33 days sooner. 3,711 t stays in the sea, leaving no overshoot."
  tab.click(the_box)
  expect replay(tab)
    == "Closes 21 Aug 29 days sooner. 3,118 t stays in the sea, leaving an overshoot of 593 t (3%)."
}

test "covering corrections can close a season that really stayed open" {
  tab = open_tab(
    "/?history={over_without_closing}&known=2026-12-31&fished=2023-12-31&deadline=30&corrections=yes"
  )
  expect replay(tab)
    == "Closes 16 Dec instead of staying open. 1,428 t stays in the sea, leaving an overshoot of 1,185 t (5%)."
  tab.click(the_box)
  expect verdicts(tab) == ["Closes 21 Dec"]
}

// Norvik's corrections tend to go down. By its own tally, the stricter draft would close a day
// later.
test "ending an exemption doesn't delay a closure, even for a fleet that overstates its catch" {
  season = whole_season(2007)
  expect counted(
    season,
    day("2007-06-18"),
    day("2026-12-31"),
    draft: all_within(7).covering_corrections(),
  ) < season.terms.quota

  tab = open_tab("/?known=2026-12-31&fished=2007-12-31&deadline=7&norvik=exempt&corrections=yes")
  expect verdicts(tab) == ["Closes 18 Jun"]
  tab.click("Clear exceptions")
  expect verdicts(tab) == ["Closes 18 Jun"]
}

const corrections_warning = "Corrections still to come may move the closure."

test "corrections are warned of only while either draft covers them" {
  tab = open_tab("/?known=2021-08-14&rival=14")
  expect not tab.is_visible(corrections_warning)
  for step in [the_box, "Swap the two"] {
    tab.click(step)
    expect tab.has_text(css(".season-replay"), corrections_warning)
  }

  tab.click("Drop the rival")
  expect not tab.is_visible(corrections_warning)
}

test "that warning is gone on 31 December of the next year, even in a leap year or with no closure" {
  (history, year) = each((1, 2021), (1, 2023), (under_without_closing, 2009))
  tab = open_tab("/?history={history}&fished={year}-07-24&known={year + 1}-12-30&corrections=yes")
  expect tab.is_visible(corrections_warning)
  tab.type("Date known", "{year + 1}-12-31")
  expect not tab.is_visible(corrections_warning)
}

test "too soon to say becomes no closure on the same day for the draft, the rival and the table" {
  tab = open_tab(
    "/?history={over_without_closing}&known=2024-04-15&fished=2023-12-31&deadline=90&rival=90"
  )
  would_close = css(".season-table tr:has([aria-label='Show 2023']) > :nth-child(5)")
  for (known, draft, rival, cell) in [
    ("2024-04-15", "Too soon to say", "too soon to say", "Too soon"),
    ("2024-04-16", "No closure", "no closure", "Never"),
  ] {
    tab.type("Date known", known)
    expect verdicts(tab) == [draft, rival] and tab.texts(would_close) == [cell]
    expect tab.count(css(".season-replay .remark")) == 0
    expect tab.is_visible("Provisional until 31 Dec 2024.")
  }
}

test "the warning speaks of one closure if the draft closes and its rival doesn't yet" {
  tab = open_tab(
    "/?history={over_without_closing}&known=2024-02-20&fished=2023-12-31&deadline=0&rival=90"
  )
  expect verdicts(tab) == ["Closes 2 Dec", "too soon to say"]
  expect tab.has_text(css(".effect"), "leaving an overshoot of 358 t")
  expect tab.texts(css(".season-replay .remark"))
    == ["Reports are still out, and they may bring that closure forward."]
}
