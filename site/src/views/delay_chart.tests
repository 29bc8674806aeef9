import test_tabs { css, open_tab }
import ../histories { day, in_hindsight, whole_season }
import ../page_helpers { point_across }

with test_tabs

test "there's a dot for each report received, and the slow ones are counted" {
  season = whole_season(2021)
  received = season.landings.filter(it => it.report.received <= day("2021-08-14"))
  expect received.size < season.landings.size

  tab = open_tab("/")
  for fleet in Fleet.all {
    expect tab.attribute(css(".dots.fleet-{fleet.name}"), "d")
      == received
        .filter(it => it.fleet == fleet)
        .map(it => "M{it.fished - day("2021-01-01")},{it.report.received - it.fished}h0")
        .join(" ")
  }

  expect tab.attribute(css(".horizon"), "d") == "M225,0 l-120,120"
  expect tab.attribute(css("path.unseen"), "d") == "M225,0 l-120,120 H364 V0 Z"
  slow = received.count(it => it.report.received > it.fished + 7)
  expect tab.has_text(
    css(".delays"),
    " {slow} of the {received.size} received so far took more than 7 days.",
  )

  tab.type("Reporting deadline", "30")
  slower = received.count(it => it.report.received > it.fished + 30)
  expect tab.has_text(
    css(".delays"),
    " {slower} of the {received.size} received so far took more than 30 days.",
  )
}

test "no delay runs off the top of the chart" {
  for year in [2006, 2025] {
    expect whole_season(year).landings.all(it => it.delay() < top)
  }
}

test "a report is late against its own fleet's deadline, and an exempt fleet's never is" {
  tab = open_tab("{in_hindsight}&deadline=7&meridian=exempt")
  expect tab.has_text(
    css(".delays"),
    " 193 of the 462 received so far took more than their own fleet's deadline.",
  )

  tab.type("Tessaly's deadline", "35 days")
  tab.type("Skerry's deadline", "0 days")
  allowed: List<Int?> = [0, 7, 7, 35, none]
  slow = whole_season(2021).landings
    .count(it => allowed[Int(it.fleet)] is some(limit) and it.report.received > it.fished + limit)
  expect tab.has_text(css(".delays"), " {slow} of the 462 received")
}

test "each fleet's deadline is named and drawn, and the general one only while a fleet follows it" {
  tab = open_tab("/?deadline=7&meridian=30&tessaly=14&calder=30&skerry=exempt")
  expect tab.texts(css(".delays .deadlines li"))
    == ["Meridian 30 days", "Tessaly 14 days", "Calder 30 days", "Norvik 7 days", "Skerry exempt"]
  expect tab.count(css(".delays .own")) == 3 and tab.count(css(".delays .deadline")) == 1
  lines = ["meridian", "tessaly", "calder"].map(fleet => {
    ["d", "stroke-dasharray", "stroke-dashoffset"].map(
      name => tab.attribute(css(".own.fleet-{fleet}"), name) else ""
    )
  })

  // Meridian's dashes fall between Calder's.
  expect lines[0] == ["M0,30 H364", "12 22", "-17"]
  expect lines[1] == ["M0,14 H364", "12 5", "0"]
  expect lines[2] == ["M0,30 H364", "12 22", "0"]

  tab.type("Norvik's deadline", "Exempt")
  expect tab.count(css(".delays .deadline")) == 0
}

test "there's a key for the general deadline, and for a fleet's own, only while one is drawn" {
  (general, own) = ("The general deadline", "A fleet's own, in its color")
  (link, has_general, has_own) = each(
    ("skerry=exempt", true, false),
    ("skerry=exempt&meridian=14", true, true),
    ("skerry=exempt&meridian=14&calder=7&norvik=exempt&tessaly=exempt", false, true),
  )
  keys = open_tab("/?{link}").texts(css(".delays .legend li"))
  expect (keys.has(general), keys.has(own)) == (has_general, has_own)
}

test "pressing the chart moves the date fished, and leaves the date known and the overshoot" {
  tab = open_tab("/")
  expect tab.texts(css(".overshoot .headline b")) == ["1,573 t"]
  point_across(tab, ".delays .plot", 0.25)
  tab.pointer_down()
  tab.pointer_up()
  expect (tab.value("Date fished"), tab.value("Date known")) == ("2021-04-02", "2021-08-14")
  expect tab.texts(css(".figures dd"))[0] == "8,780 t"
  expect tab.texts(css(".overshoot .headline b")) == ["1,573 t"]
}
