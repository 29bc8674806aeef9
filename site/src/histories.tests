// The invented histories that tests look at, and the dates and links that lead to them.
import time
import ./bookmark { last_history }
import ./rules/invent { invent }
import ./rules/season { Season }

pub fn day(date: Str) -> Int {
  (time.Date.parse(date) else panic("that isn't a date")).day_number()
}

pub fn whole_season(year: Int, history: Int = 1) -> Season { invent(history).seasons[year - 2006] }

// Few histories have a season that runs to its end without closing. In the first of these, late
// reports then take 2023 over its quota. In the second, 2009 stays under it.
pub const over_without_closing = 202
pub const under_without_closing = 4141

// Where most of the cases of drafts begin. The 20 seasons really overshot by 75,551 t.
pub const in_hindsight = "/?history=1&known=2026-12-31&fished=2021-07-24"

// The number of any invented history that a link can name.
pub type Linkable = Int where 1 <= it <= last_history

// The year of any of its seasons.
pub type Year = Int where 2006 <= it <= 2025
