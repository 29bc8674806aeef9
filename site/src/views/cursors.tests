import test_tabs { BrowserTab, css, open_tab, wait }
import ../histories { day }
import ../records { Logbook, NoSubstitute, Records }

with test_tabs

test "a cursor's slider and its date follow each other" {
  tab = open_tab("/")
  tab.type("Date known slider", "{day("2012-02-29")}")
  expect tab.value("Date known") == "2012-02-29"
  tab.type("Date fished", "2010-05-06")
  expect tab.value("Date fished slider") == "{day("2010-05-06")}"
  expect tab.texts(css(".tile[aria-pressed=true] .year")) == ["2010"]
}

test "a date that's outside the record or blank puts the cursor back" {
  tab = open_tab("/")
  tab.type("Date known", each("0002-08-14", "2027-01-01", ""))
  tab.focus("Date fished")
  expect tab.value("Date known slider") == "{day("2021-08-14")}"
  expect tab.value("Date known") == "2021-08-14"
}

test "the date fished stops at the end of the last season" {
  tab = open_tab("/")
  tab.type("Date fished slider", "{day("2026-06-01")}")
  expect tab.value("Date fished") == "2025-12-31"
}

// Types into a date field as a person does, from its month on. Its order is month, day and year.
fn key_in(tab: BrowserTab, field: Str, digits: Str) {
  for _ in 0..2 { tab.press_in(field, "left") }
  for digit in digits.chars { tab.press("{digit}") }
}

// Whether a field and the page are both on a date.
fn is_on(tab: BrowserTab, field: Str, date: Str) -> Bool {
  tab.value(field) == date and tab.value("{field} slider") == "{day(date)}"
}

test "Enter puts back a date that's outside the record, impossible or incomplete" {
  (field, before) = each(("Date known", "2021-08-14"), ("Date fished", "2021-07-24"))
  tab = open_tab("/")
  for digits in ["01012031", "02302015", ""] {
    key_in(tab, field, digits)
    if digits.is_empty() { tab.press("backspace") }
    expect not is_on(tab, field, before)
    tab.press("enter")
    expect is_on(tab, field, before) and tab.is_focused(field)
    expect tab.is_visible("Fished by 24 Jul, as known on 14 Aug 2021")
  }
}

test "Enter keeps a good date, and the next bad entry goes back to that one" {
  tab = open_tab("/")
  key_in(tab, "Date known", "03152015")
  tab.press("enter")
  expect is_on(tab, "Date known", "2015-03-15")
  for key in ["2", "0", "3", "1"] { tab.press(key) }
  expect tab.value("Date known") == "2031-03-15"
  tab.press("enter")
  expect is_on(tab, "Date known", "2015-03-15") and tab.is_focused("Date known")
}

test "a date fished in the record's last year goes back, though it would do as a date known" {
  tab = open_tab("/")
  key_in(tab, "Date fished", "03152026")
  tab.press("enter")
  expect is_on(tab, "Date fished", "2021-07-24")
}

// What a field can hold while it's being typed in. The good dates are early, to keep the page
// quick.
table Held    | text: Str    | is_good: Bool {
  first_day   | "2006-01-01" | true
  spring      | "2007-03-15" | true
  too_early   | "2005-12-31" | false
  too_late    | "2027-01-01" | false
  half_a_year | "0020-03-15" | false
  incomplete  | ""           | false
}

// An entry passes through one date on its way to another. Before it, Play may have moved the date
// known while the field had the focus.
data Entry { follows_play: Bool, passing: Held, last: Held, ends_with_enter: Bool }

test "after any entries, field and page are on the last if it's good, or else where they were" (
  is_known: Bool,
  entries: [Entry; 4],
) with Records = NoSubstitute {} {
  set_time_limit(120s)

  // The fields need no seasons, and the page is much quicker without any.
  Records.substitute.answer_next(List<Logbook>())
  field = if is_known { "Date known" } else { "Date fished" }
  tab = open_tab("/?known=2006-05-05&fished=2006-04-04")
  tab.set_frame_rate(4)
  for entry in entries {
    if entry.follows_play {
      tab.type("Date known slider", "{day("{tab.value("Date fished")[..4]}-12-28")}")
      tab.click("Play")
      tab.focus(field)
      wait(1s)
    }

    before = tab.value(field)
    for held in [entry.passing, entry.last] { tab.type(field, held.text) }
    if entry.ends_with_enter { tab.press("enter") } else { tab.focus("Play") }
    expect is_on(tab, field, if entry.last.is_good { entry.last.text } else { before })
    expect tab.is_focused(field) == entry.ends_with_enter
  }
}
