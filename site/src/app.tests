import test_tabs { css, open_tab }
import ./page_helpers { the_box }

with test_tabs

test "the example in README.md runs as shown" {
  tab = open_tab("/?known=2026-12-31&deadline=7")
  expect tab.is_visible("The 2021 season")
  expect tab.texts(css(".closed, .verdicts .headline b"))
    == ["Closed 24 Jul", "5,062 t", "Closes 27 Jun"]
  expect tab.has_text(css(".effect"), "an overshoot of 1,650 t")

  tab.click("Keep the draft as the rival")
  tab.click(css(".bar .name", text: "30 days"))
  expect tab.texts(css(".comparison tbody tr"))[..4] == [
    "General deadline 30 days 7 days",
    "Overshoot that remains 48,980 t 22,181 t +26,799 t",
    "Reports hurried 31% 55%",
    "Meridian gives up 7,351 t 15,356 t −8,005 t",
  ]
}

test "the page fits a phone" {
  tab = open_tab("/")
  tab.resize(360, 740)
  expect not tab.overflows_horizontally(css("html"))
  tab.click("Zoom into 2020")
  expect not tab.overflows_horizontally(css("html"))
}

test "exceptions and a rival fit a phone, with the two drafts still side by side" {
  set_time_limit(120s)
  tab = open_tab(
    "/?known=2026-12-31&deadline=0&skerry=exempt&calder=90&rival=90&rival-meridian=exempt{each("", "&corrections=yes")}"
  )
  tab.resize(each(320, 360), 740)
  expect not tab.overflows_horizontally(css("html"))
  for part in [".comparison", ".by-fleet", ".clauses", ".season-replay"] {
    expect not tab.overflows_horizontally(css(part))
  }

  cells = tab.bounding_boxes(css(".comparison tbody tr:last-child > *"))
  expect cells.size == 4 and cells.all(cell => cell.y == cells[0].y)
}

test "a draft can be kept, changed and swapped by the keyboard alone" {
  set_time_limit(120s)
  tab = open_tab("/?known=2006-02-05&fished=2006-02-05")
  tab.press_in("Keep the draft as the rival", "enter")
  for key in ["shift+tab", "space"] { tab.press(key) }
  expect tab.is_checked(the_box)
  for key in ["shift+tab", "shift+tab", "down", "shift+tab", "down", "down", "down"] {
    tab.press(key)
  }

  named = "Exceptions: Norvik 1 day, Skerry exempt. Deadlines cover corrections"
  expect tab.texts(css(".season-replay .fine-print")) == [named]
  for key in ["tab", "tab", "tab", "tab", "tab", "enter"] { tab.press(key) }
  expect tab.count(css(".season-replay .fine-print")) == 0
  expect tab.has_text(css(".under-rival"), named)
}

test "the ends of the record can be shown, with any deadline" {
  (known, fished) = (each("2006-01-01", "2026-12-31"), each("2006-01-01", "2025-12-31"))
  tab = open_tab("/?known={known}&fished={fished}&deadline={each(0, 90)}")
  expect tab.count(css(".figures")) + tab.count(css(".unopened")) == 1
  expect tab.count(css(".treaty")) == 1
}

test "nothing that's pressed or typed at random breaks it" {
  set_time_limit(120s)
  tab = open_tab("/")
  tab.set_frame_rate(2)
  tab.run_random_steps(40)
  expect tab.is_visible("Catch as It Was Known")
}

test "Shift+Tab doesn't leave the deadline's slider hidden under the cursors" {
  set_time_limit(120s)
  tab = open_tab("/")
  tab.focus("Show 2006")
  for _ in 0..60 {
    if not tab.is_focused("Treaty deadline") { tab.press("shift+tab") }
  }

  expect tab.is_focused("Treaty deadline")
  expect not tab.bounding_box("Treaty deadline").overlaps(tab.bounding_box(css(".cursors")))
}

test "every control below the cursors is in sight when the keyboard reaches it" {
  set_time_limit(120s)
  (width, height) = each((1280, 800), (900, 500))
  tab = open_tab("/?known=2009-12-31&fished=2009-12-31&meridian=14&rival=30")
  tab.resize(width, height)
  tab.focus("Date fished slider")
  for (key, last) in [("tab", "Show 2006"), ("shift+tab", "Go to closing day")] {
    for _ in 0..60 {
      if tab.is_focused(last) { break }
      tab.press(key)
      (control, bar) = (tab.bounding_box(css(":focus")), tab.bounding_box(css(".cursors")))
      expect bar.y + bar.height <= control.y < F64(height)
    }

    expect tab.is_focused(last)
  }

  // The bar itself is always in sight, so using it mustn't scroll away from what's being watched.
  tab.focus("Show 2006")
  watched = tab.bounding_box(css(".treaty"))
  tab.press_in("Date fished slider", "left")
  expect tab.bounding_box(css(".treaty")) == watched
}
