import test_tabs { BrowserTab, css, open_tab }
import ../histories { day, in_hindsight }
import ../records { Entry, Logbook, NoSubstitute, Records }
import ../rules/landing { Figure }
import ../rules/season { Terms }

with test_tabs

fn rows(tab: BrowserTab) -> List<Text> { tab.texts(css(".by-fleet tbody tr")) }

// From Meridian down to the total. The fleets' names are column 1.
fn column(tab: BrowserTab, number: Int) -> List<Text> {
  tab.texts(css(".by-fleet tbody tr > :nth-child({number})"))
}

const within_a_week: List<Text> = [
  "Meridian 46,938 t 1,410 (100%) 15,356 t +36,511 t",
  "Tessaly 16,226 t 1,816 (100%) 9,993 t +12,958 t",
  "Calder 6,694 t 1,390 (74%) 11,440 t +3,707 t",
  "Norvik 3,687 t 763 (41%) 10,437 t +1,013 t",
  "Skerry 281 t 0 (0%) 6,144 t +0 t",
  "All fleets 73,826 t 5,379 (55%) 53,370 t –",
]

test "each fleet has four figures, which are explained, and all but the last have a total" {
  tab = open_tab("{in_hindsight}&deadline=7")
  expect rows(tab) == within_a_week
  names: List<Text> = ["Unseen at closure", "Reports hurried", "Gives up", "If exempt"]
  expect tab.texts(css(".by-fleet thead th"))[1..] == names
  expect tab.texts(css(".meanings b")) == names
}

test "an exempt fleet isn't hurried, but still gives up what it caught after the closure" {
  tab = open_tab("{in_hindsight}&deadline=7")
  unseen = column(tab, 2)
  tab.type("Meridian's deadline", "Exempt")
  expect rows(tab)[0] == "Meridian 46,938 t 0 (0%) 4,294 t +0 t"
  expect column(tab, 5)[1] == "+11,473 t" and column(tab, 2) == unseen

  for fleet in Fleet.all { tab.type("{fleet.short}'s deadline", "Exempt") }
  expect column(tab, 4) == List.filled(6, "0 t")
  tab.click("Clear exceptions")
  expect rows(tab) == within_a_week
}

test "a fleet's reports are hurried by its own deadline" {
  tab = open_tab("{in_hindsight}&deadline=7&meridian=500&tessaly=-3&calder=soon")
  expect column(tab, 3)[0] == "160 (11%)"
}

test "the fleets' figures are from the reports received by the date known" {
  tab = open_tab("/?history=1&known=2021-08-14&deadline=30&meridian=14&skerry=exempt")
  expect (column(tab, 2)[0], column(tab, 4)[0]) == ("31,430 t", "6,432 t")
  expect tab.has_text(css(".stakes"), "Reports are still out for 2021")
  tab.type("Date known", "2022-03-01")
  expect not tab.has_text(css(".stakes"), "Reports are still out")
}

test "a season that never closed is among the fleets' figures" {
  tab = open_tab("/?history=202&known=2026-12-31&deadline=90&meridian=7")
  expect (column(tab, 2)[5], column(tab, 4)[5]) == ("81,556 t", "40,699 t")
}

test "there are no figures by fleet until a season has ended" {
  tab = open_tab("/?known=2006-02-05&fished=2006-02-05")
  expect rows(tab) == [] and tab.count(css(".meanings")) == 0
  tab.type("Date known", "2006-08-10")
  expect rows(tab).size == 6
}

test "a figure that was corrected downward leaves less than nothing unseen"
    with Records = NoSubstitute {} {
  terms = Terms { year: 2021, opens: day("2021-01-01"), ends: day("2021-12-31"), quota: 1000 }
  entry = Entry {
    fleet: :calder,
    fished: day("2021-03-01"),
    report: Figure { received: day("2021-03-05"), tonnes: 2500 },
    corrections: [Figure { received: day("2021-04-01"), tonnes: 1200 }],
  }

  Records.substitute.answer_next([Logbook { terms, entries: [entry] }])
  expect column(open_tab("/"), 2) == ["0 t", "0 t", "−1,300 t", "0 t", "0 t", "−1,300 t"]
}

test "covering corrections moves what's given up and the cost if exempt, and nothing else" {
  tab = open_tab("{in_hindsight}&deadline=7&corrections=yes")
  expect rows(tab) == [
    "Meridian 46,938 t 1,410 (100%) 17,511 t +42,993 t",
    "Tessaly 16,226 t 1,816 (100%) 11,729 t +13,013 t",
    "Calder 6,694 t 1,390 (74%) 13,018 t +3,699 t",
    "Norvik 3,687 t 763 (41%) 11,767 t +842 t",
    "Skerry 281 t 0 (0%) 7,209 t +0 t",
    "All fleets 73,826 t 5,379 (55%) 61,234 t –",
  ]
}
