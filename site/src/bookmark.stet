// Everything that the page's address holds, so that a link shows the same view to someone else.
import time
import ./rules/calendar { Day, date_of, day_of }
import ./rules/draft { Draft }
import ./rules/invent { first_day, last_day, last_fishing_day }

pub const longest_deadline = 90
pub const last_history = 9999

// The page opens three weeks after a closure, while the late reports are still coming in.
pub data Bookmark {
  history: Int = 1,
  known: Day = day_of(2021, 8, 14),
  fished: Day = day_of(2021, 7, 24),
  draft: Draft = Draft { general: 7 },
}

// A part that's missing or unreadable gets its default, and one that's out of range gets the
// nearest value that isn't.
pub fn read(part: fn(Str) -> Text?) -> Bookmark {
  usual = Bookmark {}
  Bookmark {
    history: (part("history")?.to_int() else usual.history).clamp(1, last_history),
    known: (read_day(part("known")) else usual.known).clamp(first_day, last_day),
    fished: (read_day(part("fished")) else usual.fished).clamp(first_day, last_fishing_day),
    draft: Draft {
      general: (part("deadline")?.to_int() else usual.draft.general).clamp(0, longest_deadline),
    },
  }
}

fn read_day(text: Text?) -> Day? { time.Date.parse(try text)?.day_number() }

pub fn Bookmark.address(self) -> Href {
  "?history={@history}&known={date_of(@known)}&fished={date_of(@fished)}&deadline={@draft.general}"
}
