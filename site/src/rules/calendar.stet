// Dates, as whole days, so that a delay is a subtraction.
import time

// The number of days since 1 January 1970.
pub type Day = Int

pub fn day_of(year: Int, month: Int, day_of_month: Int) -> Day {
  date = time.Date.of(year, month, day_of_month) else panic("there is no such date")
  date.day_number()
}

pub fn date_of(day: Day) -> time.Date { time.Date.from_day_number(day) }

pub fn year_of(day: Day) -> Int { date_of(day).year }

// The same day and month in one leap year, so that dates from different years can be compared.
pub fn time_of_year(day: Day) -> Day { day_of(2000, date_of(day).month, date_of(day).day) }

pub fn month_name(day: Day) -> Text { time.month_names[date_of(day).month - 1].first_bytes(3) }

// Gives a date such as "9 Aug".
pub fn short_date(day: Day) -> Text { "{date_of(day).day} {month_name(day)}" }

// Gives a date such as "9 Aug 2019".
pub fn full_date(day: Day) -> Text { "{short_date(day)} {year_of(day)}" }

expect full_date(0) == "1 Jan 1970"
expect full_date(day_of(2020, 2, 28) + 1) == "29 Feb 2020"
expect short_date(day_of(2020, 1, 1) - 1) == "31 Dec"
