// The page's state: two cursors, and what was known where they stand.
import ./rules/calendar { Day, day_of, year_of }
import ./rules/invent { first_day, invent, last_day, last_fishing_day }
import ./rules/tally { Deadline }

pub const longest_deadline = 90

// The whole history is private to this file. The views get only `archive`, which is how they're
// kept from using a report before it was received.
live history = invent(1)

// The page opens three weeks after a closure, while the late reports are still coming in.
pub var known: Day = day_of(2021, 8, 14)
pub var fished: Day = day_of(2021, 7, 24)
pub var deadline: Deadline = 7

pub live archive = @history.as_of(@known)
pub live year = year_of(@fished)

// Nothing can be known of fishing that's still to come.
pub live through: Day = min(@fished, @known)

pub fn set_known(day: Day) { @known = day.clamp(first_day, last_day) }

pub fn set_fished(day: Day) { @fished = day.clamp(first_day, last_fishing_day) }

pub fn set_deadline(days: Int) { @deadline = days.clamp(0, longest_deadline) }

// Shows the whole of a season. The date known stays, unless there would be nothing to see.
pub fn zoom_into(year: Int) {
  set_fished(day_of(year, 12, 31))
  if year_of(@known) < @year { set_known(@fished) }
}
