import test_tabs { css, open_tab }
import ../histories {
  Linkable, Year, day, in_hindsight, over_without_closing, under_without_closing, whole_season,
}
import ../model { all_within, closure, no_draft, overshoot }
import ../page_helpers { the_box, tonnes_in }
import ../rules/calendar { date_of, short_date }
import ../rules/draft { Deadline }
import ../rules/invent { invent }

with test_tabs

test "the totals cover the seasons that had ended, and leave out the one that's open" {
  (seasons, known) = ([whole_season(2006), whole_season(2007)], day("2008-06-01"))
  tab = open_tab("/")
  tab.type("Date known", "2008-06-01")
  tab.type("Treaty deadline", "10")
  expect tab.has_text(css(".treaty"), "2 seasons had ended by 1 Jun 2008.")
  drafts = [0, 3, 7, 14, 21, 30, 45, 60, 90].map(limit => all_within(limit)) + [no_draft]
  expect tab.texts(css(".remaining")).map(it => tonnes_in(it))
    == drafts.map(draft => seasons.sum(it => overshoot(it, known, draft: draft)))

  actual = seasons.sum(it => overshoot(it, known))
  spared = actual - seasons.sum(it => overshoot(it, known, draft: all_within(10)))
  share = (100.0 * F64(spared) / F64(actual)).to_fixed(0)
  expect tab.texts(css(".treaty .headline"))
    == ["{spared.with_commas()} t less overshoot, or {share}% of it"]

  landings = seasons[0].landings + seasons[1].landings
  slow = landings.count(it => it.report.received > it.fished + 14)
  expect tab.texts(css(".hurried"))[3] == "{(100.0 * F64(slow) / F64(landings.size)).to_fixed(0)}%"
}

test "pressing a bar gives the draft its deadline everywhere" {
  tab = open_tab("/")
  tab.click(css(".bar .name", text: "45 days"))
  expect (tab.value("Reporting deadline"), tab.value("Treaty deadline")) == ("45", "45")
  expect tab.texts(css(".bar[aria-pressed=true] .name")) == ["45 days"]
}

test "before the first closure there's nothing to compare" {
  tab = open_tab("/")
  tab.type("Date known", "2006-01-01")
  expect tab.is_visible("Move the date known past the first closure to compare deadlines.")
  expect tab.count(css(".bar")) == 0
}

test "a season that never reaches its quota is counted from its last day" {
  tab = open_tab("/?history={under_without_closing}&known=2009-12-30")
  expect tab.has_text(css(".treaty"), "3 seasons had ended by 30 Dec 2009.")
  expect not tab.is_visible("Show 2009")
  tab.type("Date known", "2009-12-31")
  expect tab.has_text(css(".treaty"), "4 seasons had ended by 31 Dec 2009.")
  expect tab.is_visible("Show 2009")
  tab.type("Date known", "2010-06-01")
  expect tab.texts(css(".season-table tbody tr"))[0] == "2009 19,000 t Never 0 t Never 0 t"
}

test "the totals include the overshoot of a season that never closed" {
  (seasons, known) = (invent(over_without_closing).seasons[..18].list(), day("2024-06-01"))
  (actual, replayed) =
    (overshoot(seasons[17], known), overshoot(seasons[17], known, draft: all_within(7)))
  closed = closure(seasons[17], known, draft: all_within(7)) else panic("it never closes")
  expect actual > replayed > 0

  tab = open_tab("/?history={over_without_closing}&known=2024-06-01")
  expect tab.texts(css(".season-table tbody tr"))[0]
    == "2023 23,000 t Never {actual.with_commas()} t {short_date(closed)} {replayed} t"
  remaining = tab.texts(css(".remaining")).map(it => tonnes_in(it))
  expect remaining[2] == seasons.sum(it => overshoot(it, known, draft: all_within(7)))
  expect remaining[9] == seasons.sum(it => overshoot(it, known))
}

test "a bar is as long as the overshoot that remains" {
  tab = open_tab("/")
  remaining = tab.texts(css(".remaining")).map(it => F64(tonnes_in(it)))
  bars = tab.bounding_boxes(css(".bar .track i"))
  expect bars.size == 10
  for at, bar in bars {
    // Lengths are in whole percentages of the last bar's.
    expect (bar.width / bars[9].width - remaining[at] / remaining[9]).abs() < 0.006
  }
}

test "the comparison says so when a season that it counts still has reports out" {
  (season, closed) = (whole_season(2006), day("2006-08-10"))
  saved = [closed, day("2007-12-31")].map(
    known => overshoot(season, known) - overshoot(season, known, draft: all_within(7))
  )
  expect saved == [50, 2458]

  tab = open_tab("/?known=2006-08-10")
  expect tab.texts(css(".treaty .headline b")) == ["50 t less"]
  expect tab.has_text(css(".treaty"), "Reports are still out for 2006.")
}

type Wait = Int where 0 <= it <= 150

// This isn't so for every draft. With exceptions, a closure can move after the warning has gone, as
// provisional.tests shows.
test "with no exceptions, both panels warn of reports that move a replay, and not once all are in" (
  history: Linkable,
  year: Year,
  wait: Wait,
  deadline: Deadline,
) {
  set_time_limit(120s)
  (season, hindsight) = (whole_season(year, history: history), day("2026-12-31"))
  known = (closure(season, hindsight) else season.terms.ends) + wait
  will_move = closure(season, known, draft: all_within(deadline))
    != closure(season, hindsight, draft: all_within(deadline))

  tab = open_tab(
    "/?history={history}&fished={year}-12-31&known={date_of(known)}&deadline={deadline}"
  )
  marks = [
    tab.has_text(css(".season-replay"), "Reports are still out")
      or tab.is_visible("Too soon to say"),
    tab.has_text(css(".treaty"), "Reports are still out for {year}."),
  ]
  if will_move { expect marks == [true, true] }

  // No invented report takes this long.
  if wait >= 120 { expect marks == [false, false] }
  expect marks[0] == marks[1]
}

test "same-day reports aren't said to leave an overshoot beside a bar that shows none" {
  tab = open_tab("/?history=5&known=2006-08-20")
  expect tab.texts(css(".remaining"))[0] == "0 t"
  expect tab.has_text(css(".treaty"), "Even same-day reports can leave some overshoot")
}

test "the headline, the bars and the table follow the exceptions, but None is what happened" {
  tab = open_tab("{in_hindsight}&deadline=7&meridian=exempt")
  expect tab.texts(css(".treaty .headline")) == ["16,859 t less overshoot, or 22% of it"]
  remaining = tab.texts(css(".remaining"))
  expect [0, 2, 5, 9].map(at => remaining[at]) == ["50,254 t", "58,692 t", "71,637 t", "75,551 t"]
  expect tab.texts(css(".season-table tbody tr"))[4]
    == "2021 18,000 t 24 Jul 5,062 t 18 Jul 4,476 t"
}

test "a link's exceptions can be stricter or looser than the general deadline" {
  tab = open_tab("{in_hindsight}&deadline=7&meridian=500&tessaly=-3&calder=soon&rival-skerry=3")
  expect tab.texts(css(".bar[aria-pressed=true] .remaining")) == ["55,029 t"]
}

test "the headline, the bars and the table follow the box, but None and the reports hurried don't" {
  tab = open_tab(
    "/?history=1&known=2008-12-31&fished=2008-12-31&deadline=3&corrections=yes&rival=3"
  )
  expect tab.has_text(css(".treaty"), "3 seasons had ended")
  expect tab.texts(css(".treaty .headline")) == ["8,514 t less overshoot, or 86% of it"]
  expect [1, 9].map(at => tab.texts(css(".remaining"))[at]) == ["1,350 t", "9,864 t"]
  expect tab.texts(css(".season-table .replayed"))
    == ["11 Aug", "162 t", "15 Jun", "500 t", "17 Jul", "688 t"]
  expect not tab.has_text(css(".treaty"), "figures that are corrected upward later")
  hurried = tab.texts(css(".hurried"))

  tab.click(the_box)
  expect [1, 9].map(at => tab.texts(css(".remaining"))[at]) == ["2,386 t", "9,864 t"]
  expect tab.texts(css(".hurried")) == hurried
  expect tab.has_text(css(".treaty"), "figures that are corrected upward later")
}

// These were worked out apart from the page. Without rule 4, those from 7 to 60 days would be
// 14,386, 24,161, 33,157, 43,399, 54,761 and 64,709 t.
test "every bar covers corrections, over all twenty seasons" {
  tab = open_tab("{in_hindsight}&corrections=yes")
  expect tab.texts(css(".remaining")).map(it => tonnes_in(it))
    == [1903, 8134, 14_317, 24_161, 32_750, 43_202, 54_740, 64_629, 71_769, 75_551]
}

test "each part has its own warning of reports, and all go on one day while the season is provisional" {
  tab = open_tab("/?known=2021-11-07&rival=14")
  for (part, effect) in [
    (".treaty > hgroup", "add to the overshoot, and to what a deadline saves"),
    (".rival", "change how the two compare"),
    (".stakes", "change any of these figures"),
  ] {
    expect tab.texts(css("{part} .unsettled"))
      == ["Reports are still out for 2021. They may {effect}."]
  }

  expect tab.count(css(".unsettled")) == 3
  expect tab.is_visible("Reports are still out, and they may bring either closure forward.")

  tab.type("Date known", "2021-11-08")
  expect not tab.screen().contains("Reports are still out")
  expect tab.texts(css(".treaty > hgroup .provisional"))
    == ["The 2020 and 2021 seasons are provisional, so their figures may still change."]
}
