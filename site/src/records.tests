// Rule 1, for the whole page: histories that agree up to a date look the same on that date.
import test_tabs { BrowserTab, css, open_tab }
import ./histories { day }

with test_tabs, Records = NoSubstitute {}

// An invented history in which nothing arrives after a day. This does without `as_of`, which is
// among the things being tested.
fn silent_after(last: Day) -> List<Logbook> {
  invent(1).seasons.filter(season => season.terms.opens <= last).map(season => Logbook {
    terms: season.terms,
    entries: season.landings.filter(it => it.report.received <= last).map(it => Entry {
      fleet: it.fleet,
      fished: it.fished,
      report: it.report,
      corrections: it.corrections.filter(figure => figure.received <= last),
    }),
  })
}

// The same, but on the very next day every figure is doubled, and every fleet owns up to a huge
// landing in every season.
fn flooded_after(last: Day) -> List<Logbook> {
  var logbooks = silent_after(last)
  for edit logbook in logbooks {
    for edit entry in logbook.entries {
      entry.corrections.push(Figure { received: last + 1, tonnes: 2 * entry.report.tonnes })
    }

    report = Figure { received: last + 1, tonnes: 3000 }
    for fleet in Fleet.all {
      logbook.entries.insert(0, Entry { fleet, fished: logbook.terms.opens, report })
    }
  }

  logbooks
}

// The order of a style's properties depends on when each was set, and makes no difference.
fn described(name: Str, value: Str) -> Text {
  "{name}={value.split(';').list().map(part => Text(part.trim())).sorted().join(";")}"
}

// An attribute of an element, and of everything inside it.
fn attributes(tab: BrowserTab, element: Str, name: Str) -> List<Text> {
  var found = List<Text>()
  if tab.attribute(css(element), name) is some(value) { found.push(described(name, value)) }
  holder = ":is([{name}], :has([{name}]))"
  match tab.count(css("{element} [{name}]")) {
    0 => {}
    1 => found.push(described(name, tab.attribute(css("{element} [{name}]"), name) else ""))
    else => for at in 1..=tab.count(css("{element} > {holder}")) {
      found.append(attributes(tab, "{element} > :nth-child({at} of {holder})", name))
    }
  }

  found
}

// All of the page's words, shapes, scales and positions. It names no chart, so that it covers any
// that's added later.
fn page(history: List<Logbook>?, known: Str, fished: Str, drafts: Str = "") -> List<Text> {
  Records.substitute.answer_next(history)

  // The date is reached from the end of the record, in case a view remembers what it has seen.
  tab = open_tab("/?known=2026-12-31&fished={fished}{drafts}")
  tab.type("Date known slider", "{day(known)}")
  var shown = tab.screen().lines()[1..].map(line => Text(line))
  for name in ["d", "viewBox", "style"] { shown.append(attributes(tab, "main", name)) }
  tab.close()
  shown
}

fn expect_no_hindsight(known: Str, fished: Str, drafts: Str = "") {
  shown = page(silent_after(day(known)), known, fished, drafts: drafts)
  expect shown.count(line => line.starts_with("d=M")) > 10
  expect page(flooded_after(day(known)), known, fished, drafts: drafts) == shown
  expect page(none, known, fished, drafts: drafts) == shown
}

test "nothing that arrives later changes the opening view" {
  set_time_limit(120s)
  expect_no_hindsight("2021-08-14", "2021-07-24")
}

test "nothing that arrives later changes the first weeks, when some fleets are still unheard" {
  set_time_limit(120s)
  expect_no_hindsight("2006-01-25", "2006-12-31")
}

test "nothing that arrives later changes an open season, or the one before it" {
  set_time_limit(120s)
  expect_no_hindsight("2008-02-10", each("2008-02-01", "2007-12-31"))
}

test "nothing that arrives later changes the eve of a season" {
  set_time_limit(120s)
  expect_no_hindsight("2007-12-31", "2008-06-01")
}

test "nothing that arrives later changes the eve of a closure, or the day itself" {
  set_time_limit(120s)
  expect_no_hindsight(each("2006-08-09", "2006-08-10"), "2006-12-31")
}

test "nothing that arrives later changes a draft with exceptions, or its rival" {
  set_time_limit(120s)

  // These are two weeks after one real closure, and the eve of another.
  (known, fished) = each(("2007-07-20", "2007-12-31"), ("2006-08-09", "2006-12-31"))
  drafts = "&deadline=30&meridian=14&skerry=exempt&rival=3&rival-tessaly=exempt&rival-meridian=0"
  expect_no_hindsight(known, fished, drafts: drafts)
}

test "no correction that arrives later changes a draft that covers corrections, or its rival" {
  set_time_limit(120s)
  drafts = "&deadline=7&skerry=exempt&corrections=yes&rival=0&rival-corrections=yes"
  expect_no_hindsight("2007-07-20", "2007-12-31", drafts: drafts)
}

test "the same flood does change the page on the day that it arrives" {
  set_time_limit(120s)
  (known, fished) = ("2006-06-01", "2006-06-01")
  calm = page(silent_after(day(known) - 1), known, fished)
  flooded = page(flooded_after(day(known) - 1), known, fished)
  for part in ["over the quota", "d=", "viewBox=", "style="] {
    expect flooded.filter(it => it.contains(part)) != calm.filter(it => it.contains(part))
  }
}
