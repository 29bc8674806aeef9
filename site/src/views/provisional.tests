import test_tabs { BrowserTab, css, open_tab }
import ../histories { Linkable, Year, day }
import ../bookmark { Bookmark }
import ../rules/samples { ShortDraft }

with test_tabs

fn season_note(tab: BrowserTab) -> List<Text> { tab.texts(css(".season .provisional")) }

// The note under the treaty's heading, which has to be repeated above its table of seasons.
fn treaty_note(tab: BrowserTab) -> List<Text> {
  note = tab.texts(css(".treaty > hgroup .provisional"))
  expect tab.texts(css(".by-season .provisional:has(~ * table)")) == note
  note
}

fn one_named(year: Int) -> List<Text> {
  ["The {year} season is provisional, so its figures may still change."]
}

fn two_named(first: Int, second: Int) -> List<Text> {
  ["The {first} and {second} seasons are provisional, so their figures may still change."]
}

test "an overshoot is provisional until the end of the next year, though no reports are expected" {
  tab = open_tab("/?history=98&known=2025-11-13&fished=2025-12-31")
  expect tab.texts(css(".overshoot .headline b")) == ["7,549 t"]
  expect tab.is_visible("No more late reports are expected.")
  expect season_note(tab) == ["Provisional until 31 Dec 2026."]
  expect treaty_note(tab) == two_named(2024, 2025)

  tab.type("Date known", "2026-12-30")
  expect tab.texts(css(".overshoot .headline b")) == ["7,878 t"]
  expect season_note(tab) == ["Provisional until 31 Dec 2026."]
  expect treaty_note(tab) == one_named(2025)

  tab.type("Date known", "2026-12-31")
  expect tab.texts(css(".overshoot .headline b")) == ["7,878 t"]
  expect not tab.screen().lower_ascii().contains("provisional")
}

test "a replay is provisional on the eve of a report that the estimate doesn't expect" {
  tab = open_tab("/?history=1409&known=2006-11-22&fished=2006-12-31&deadline=90&meridian=4")
  for (known, verdict, is_out) in [
    ("2006-11-22", "Closes 20 Aug", false),
    ("2006-11-23", "Closes 18 Aug", true),
  ] {
    tab.type("Date known", known)
    expect tab.texts(css(".season-replay .headline b")) == [verdict]
    expect season_note(tab) == ["Provisional until 31 Dec 2007."]
    expect treaty_note(tab) == one_named(2006)
    for panel in [".season", ".treaty"] {
      expect tab.has_text(css(panel), "Reports are still out") == is_out
    }
  }
}

test "the treaty names a season that corrections will move, and not the one that's still open" {
  tab = open_tab("/?history=3&known=2024-01-06&fished=2024-01-06&deadline=45&corrections=yes")
  replay = css(".season-table tr:has([aria-label='Show 2023']) .replayed")
  expect tab.texts(replay) == ["9 Sep", "2,407 t"]
  expect treaty_note(tab) == one_named(2023)
  expect tab.texts(css(".overshoot .headline b")) == ["Still open"]
  expect season_note(tab) == ["Provisional until 31 Dec 2025."]

  tab.type("Date known", "2024-12-31")
  expect tab.texts(replay) == ["4 Sep", "2,016 t"]
  expect treaty_note(tab) == one_named(2024)
}

test "what's provisional doesn't depend on the drafts, or on whose reports are still out" {
  tab = open_tab(
    "/?history=1&known=2021-08-14&fished=2021-07-24&deadline=7&corrections=yes&rival=7"
  )
  for (draft, rival) in [("5 Jul", "6 Jul"), ("6 Jul", "5 Jul")] {
    expect tab.texts(css(".season-replay .headline b")) == ["Closes {draft}"]
    expect tab.texts(css(".under-rival b")) == ["closes {rival}"]
    expect season_note(tab) == ["Provisional until 31 Dec 2022."]
    expect treaty_note(tab) == two_named(2020, 2021)
    expect tab.has_text(css(".treaty > hgroup"), "Reports are still out for 2021.")
    tab.click("Swap the two")
  }
}

test "a season is provisional from its opening, before the treaty counts any" {
  tab = open_tab("/?known=2006-01-01&fished=2006-01-01")
  expect season_note(tab) == ["Provisional until 31 Dec 2007."]
  expect treaty_note(tab) == []
  tab.type("Date fished", "2007-01-01")
  expect not tab.screen().lower_ascii().contains("provisional")
}

// How many days after a season's opening. This reaches a little past the end of the next year.
type Age = Int where 0 <= it <= 800

// A season's closing day and overshoot, real and replayed, in its own panel and in the treaty's.
fn quotable(tab: BrowserTab, year: Int) -> (List<Text>, List<Text>) {
  (
    tab.texts(css(".closed, .verdicts :is(.headline, .effect)")),
    tab.texts(css(".season-table tr:has([aria-label='Show {year}'])")),
  )
}

test "a figure that's shown without the word provisional is the one that the record ends with" (
  history: Linkable,
  year: Year,
  age: Age,
  short: ShortDraft,
  covers: Bool,
) {
  set_time_limit(120s)
  known = min(day("{year}-01-01") + age, day("2026-12-31"))
  link = Bookmark {
    history,
    known,
    fished: day("{year}-12-31"),
    draft: short.draft(covers: covers),
  }

  tab = open_tab("/{link.address()}")
  (in_panel, in_table) = quotable(tab, year)
  (is_marked, is_named) =
    (not season_note(tab).is_empty(), treaty_note(tab).any(it => it.contains("{year}")))

  tab.type("Date known slider", "{day("2026-12-31")}")
  (final_in_panel, final_in_table) = quotable(tab, year)
  expect final_in_panel.size >= 3 and final_in_table.size == 1
  expect is_marked or in_panel == final_in_panel
  expect is_named or in_table.is_empty() or in_table == final_in_table

  // The word doesn't stay any longer than it should, either.
  expect is_marked == (known < day("{year + 1}-12-31"))
  expect is_named == (is_marked and not in_table.is_empty())
}
