import test_tabs { BrowserTab, css, open_blank_tab, open_tab }
import ../histories { day, whole_season }
import ../model { all_within, closure, reported }
import ../page_helpers { is_across, is_up, last_point, point_across, tonnes_in }

with test_tabs

fn figures(tab: BrowserTab) -> List<Int> { tab.texts(css(".figures dd")).map(it => tonnes_in(it)) }

test "the figures are for what was fished by one date and reported by the other" {
  (fished, known) = each(
    ("2021-07-24", "2021-08-14"),
    ("2021-05-01", "2021-06-01"),
    ("2021-05-01", "2026-12-31"),
    ("2021-12-31", "2021-01-01"),
  )
  tab = open_tab("/")
  tab.type("Date fished", fished)
  tab.type("Date known", known)
  shown = figures(tab)
  expect shown[0] == reported(whole_season(2021), day(fished), day(known))
  expect shown[2] == shown[0] + shown[1]
  expect (shown[1] == 0) == (known == "2026-12-31")
  expect tab.is_visible("Together, {(F64(shown[2]) / 180.0).to_fixed(0)}% of quota")
}

test "the chart stacks the fleets up to the reported catch, with the estimate on top" {
  tab = open_tab("/")
  (season, known) = (whole_season(2021), day("2021-08-14"))
  expect last_point(tab, "#catch-plot .fleet-skerry")
    == (225, reported(season, known, known, fleet: :skerry))
  expect last_point(tab, "#catch-plot .fleet-meridian") == (225, reported(season, known, known))
  expect last_point(tab, "#catch-plot .excess") == (225, reported(season, known, known))
  expect last_point(tab, "#catch-plot .estimate") == (225, figures(tab)[2])

  // The tally is of what had been received on each day, and not of what had been fished.
  tally = tab.attribute(css("#catch-plot .tally:not(.replay)"), "d") else ""
  expect tally.contains(" L204,{reported(season, known, day("2021-07-24"))} ")
}

test "the heading doesn't speak of fishing that's still to come" {
  tab = open_tab("/?known=2021-03-05&fished=2021-09-01")
  expect tab.is_visible("Fished by 5 Mar, as known on 5 Mar 2021")
}

test "the quota, the closures and the cursors are drawn where they belong" {
  tab = open_tab("/?fished=2021-04-02")
  would_close = closure(whole_season(2021), day("2021-08-14"), draft: all_within(7)) else 0
  expect tab.attribute(css("#catch-plot .hatched"), "viewBox") == "0 -25200 364 25200"
  for marker in [".quota", ".closure", ".would-close"] {
    expect is_up(tab, marker, "#catch-plot", 18_000.0 / 25_200.0)
  }

  expect is_across(tab, ".closure", "#catch-plot", 204.0 / 364.0)
  expect is_across(tab, ".would-close", "#catch-plot", F64(would_close - day("2021-01-01")) / 364.0)
  expect is_across(tab, "#catch-plot .known", "#catch-plot", 225.0 / 364.0)
  expect is_across(tab, "#catch-plot .fished", "#catch-plot", 0.25)
  expect is_across(tab, ".delays .fished", ".delays .plot", 0.25)
  expect is_up(tab, ".delays .deadline", ".delays .plot", 7.0 / 120.0)
}

test "the closure shows from the day that the tally reaches the quota" {
  season = whole_season(2021)
  expect reported(season, season.terms.ends, day("2021-07-23")) < season.terms.quota
  expect reported(season, season.terms.ends, day("2021-07-24")) >= season.terms.quota

  tab = open_tab("/")
  tab.type("Date known", "2021-07-24")
  expect tab.texts(css(".closed")) == ["Closed 24 Jul"]
  tab.type("Date known", "2021-07-23")
  expect tab.count(css(".closure, .closed")) == 0
}

test "a season that hadn't opened shows nothing, and offers a way on" {
  tab = open_tab("/")
  tab.type("Date known", "2020-12-31")
  expect tab.is_visible("The 2021 season hasn't opened") and tab.count(css(".figures")) == 0
  tab.click("Skip to the end of 2021")
  expect tab.is_visible("Fished by 31 Dec, as known on 31 Dec 2021")
}

test "dragging across the chart moves the date known, and stops at its edge" {
  tab = open_tab("/")
  point_across(tab, "#catch-plot", 0.25)
  expect tab.value("Date known") == "2021-08-14"
  tab.pointer_down()
  expect tab.value("Date known") == "2021-04-02"
  point_across(tab, "#catch-plot", -0.03)
  tab.pointer_up()
  point_across(tab, "#catch-plot", 0.5)
  expect (tab.value("Date known"), tab.value("Date fished")) == ("2021-01-01", "2021-07-24")
}

test "a handle is picked up where it is, and moves only its own date" {
  tab = open_tab("/")
  point_across(tab, ".fished .handle", 0.1)
  tab.pointer_down()
  expect tab.value("Date fished") == "2021-07-24"
  point_across(tab, ".fished .lane", -0.06)
  tab.pointer_up()
  expect tab.value("Date fished") < "2021-01-15" and tab.value("Date known") == "2021-08-14"
}

test "a finger that scrolls the page over the chart leaves the date alone, but a tap sets it" {
  tab = open_blank_tab()
  tab.add_touch_screen()
  tab.resize(390, 640)
  tab.visit("/")
  tab.finger_down(css("#catch-plot"), 40.0, 100.0)
  tab.finger_move(css("#catch-plot"), 42.0, 20.0)
  tab.finger_up()
  expect tab.value("Date known") == "2021-08-14"
  tab.tap(css("#catch-plot"))
  expect tab.value("Date known") == "2021-07-02"
}

test "scrolling over the chart doesn't stop it playing, but a sideways drag takes over" {
  tab = open_blank_tab()
  tab.add_touch_screen()
  tab.resize(390, 640)
  tab.visit("/")
  tab.set_frame_rate(2)
  tab.click("Play")
  tab.finger_down(css("#catch-plot"), 40.0, 100.0)
  tab.finger_move(css("#catch-plot"), 42.0, 20.0)
  tab.finger_up()
  expect tab.is_visible("Pause")

  tab.finger_down(css("#catch-plot"), 100.0, 100.0)
  tab.finger_move(css("#catch-plot"), 0.0, 100.0)
  expect tab.is_visible("Play") and tab.value("Date known") == "2021-01-01"
}

test "a drag that's interrupted puts the date back" {
  tab = open_blank_tab()
  tab.add_touch_screen()
  tab.resize(390, 640)
  tab.visit("/")
  tab.finger_down(css("#catch-plot"), 100.0, 100.0)
  tab.finger_move(css("#catch-plot"), 0.0, 100.0)
  expect tab.value("Date known") == "2021-01-01"
  tab.cancel_touch()
  expect tab.value("Date known") == "2021-08-14"
}

test "only the main button moves the date" {
  tab = open_tab("/")
  point_across(tab, "#catch-plot", 0.25)
  tab.right_click(css("#catch-plot"))
  expect tab.value("Date known") == "2021-08-14"
  tab.click(css("#catch-plot"))
  expect tab.value("Date known") != "2021-08-14"
}

test "tapping the handle of a date known that's past the chart leaves that date alone" {
  tab = open_blank_tab()
  tab.add_touch_screen()
  tab.visit("/?fished=2009-06-01")
  tab.tap(css(".known .handle"))
  expect tab.value("Date known") == "2021-08-14"
}

test "a handle that's pressed and let go without being dragged changes no date" {
  (handle, known) = (each(".known", ".fished"), each("2009-08-14", "2021-08-14"))
  tab = open_blank_tab()
  tab.add_touch_screen()
  tab.visit("/?fished=2009-06-01&known={known}")
  target = css("{handle} .handle")

  // A finger rolls by several days' width as it taps, and a mouse by less than one.
  for slip in [0.0, 5.0, -5.0] {
    tab.finger_down(target, 20.0, 10.0)
    tab.finger_move(target, 20.0 + slip, 12.0)
    tab.finger_up()
    expect (tab.value("Date known"), tab.value("Date fished")) == (known, "2009-06-01")
  }

  tab.point_at(target, 20.0, 10.0)
  tab.pointer_down()
  tab.point_at(target, 20.0, 12.0)
  tab.pointer_up()
  expect (tab.value("Date known"), tab.value("Date fished")) == (known, "2009-06-01")

  // It can still be dragged from there.
  tab.pointer_down()
  tab.point_at(target, -40.0, 12.0)
  tab.pointer_up()
  (name, start) = if handle == ".known" {
    ("Date known", min(day(known), day("2009-12-31")))
  } else {
    ("Date fished", day("2009-06-01"))
  }

  expect start - 40 < day(tab.value(name)) < start - 10
}
