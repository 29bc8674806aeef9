import test_tabs { BrowserTab, css, open_tab }
import ../model { day }

with test_tabs

// Types into a date field as a person does, from its month on. Its order is month, day and year.
fn key_in(tab: BrowserTab, field: Str, digits: Str) {
  for _ in 0..2 { tab.press_in(field, "left") }
  for digit in digits.chars { tab.press("{digit}") }
}

// Whether a field and the page are both on a date.
fn is_on(tab: BrowserTab, field: Str, date: Str) -> Bool {
  tab.value(field) == date and tab.value("{field} slider") == "{day(date)}"
}

test "Enter puts back a date that's outside the record, impossible or incomplete" {
  (field, before) = each(("Date known", "2021-08-14"), ("Date fished", "2021-07-24"))
  tab = open_tab("/")
  for digits in ["01012031", "02302015", ""] {
    key_in(tab, field, digits)
    if digits.is_empty() { tab.press("backspace") }
    expect not is_on(tab, field, before)
    tab.press("enter")
    expect is_on(tab, field, before) and tab.is_focused(field)
    expect tab.is_visible("Fished by 24 Jul, as known on 14 Aug 2021")
  }
}

test "Enter keeps a good date, and the next bad entry goes back to that one" {
  tab = open_tab("/")
  key_in(tab, "Date known", "03152015")
  tab.press("enter")
  expect is_on(tab, "Date known", "2015-03-15")
  for key in ["2", "0", "3", "1"] { tab.press(key) }
  expect tab.value("Date known") == "2031-03-15"
  tab.press("enter")
  expect is_on(tab, "Date known", "2015-03-15") and tab.is_focused("Date known")
}

test "a date fished in the record's last year goes back, though it would do as a date known" {
  tab = open_tab("/")
  key_in(tab, "Date fished", "03152026")
  tab.press("enter")
  expect is_on(tab, "Date fished", "2021-07-24")
}
