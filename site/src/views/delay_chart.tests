import test_tabs { css, open_tab }
import ../model { day, whole_season }

with test_tabs

test "there's a dot for each report received, and the slow ones are counted" {
  season = whole_season(2021)
  received = season.landings.filter(it => it.report.received <= day("2021-08-14"))
  expect received.size < season.landings.size

  tab = open_tab("/")
  for fleet in Fleet.all {
    expect tab.attribute(css(".dots.fleet-{fleet.name}"), "d")
      == received
        .filter(it => it.fleet == fleet)
        .map(it => "M{it.fished - day("2021-01-01")},{it.report.received - it.fished}h0")
        .join(" ")
  }

  expect tab.attribute(css(".horizon"), "d") == "M225,0 l-120,120"
  expect tab.attribute(css("path.unseen"), "d") == "M225,0 l-120,120 H364 V0 Z"
  slow = received.count(it => it.report.received > it.fished + 7)
  expect tab.has_text(
    css(".delays"),
    " {slow} of the {received.size} received so far took more than 7 days.",
  )

  tab.type("Reporting deadline", "30")
  slower = received.count(it => it.report.received > it.fished + 30)
  expect tab.has_text(
    css(".delays"),
    " {slower} of the {received.size} received so far took more than 30 days.",
  )
}

test "no delay runs off the top of the chart" {
  for year in [2006, 2025] {
    expect whole_season(year).landings.all(it => it.delay() < top)
  }
}
