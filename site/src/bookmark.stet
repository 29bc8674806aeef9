// Everything that the page's address holds, so that a link shows the same view to someone else.
import time
import web
import ./rules/calendar { Day, date_of, day_of }
import ./rules/draft { Clause, Draft, longest_deadline }
import ./rules/fleet { Fleet }
import ./rules/invent { last_season_ends, record_ends, record_opens }

pub const last_history = 9999

// The page opens three weeks after a closure, while the late reports are still coming in.
pub data Bookmark {
  history: Int = 1,
  known: Day = day_of(2021, 8, 14),
  fished: Day = day_of(2021, 7, 24),
  draft: Draft = Draft { general: 7 },
  rival: Draft? = none,
}

// A part that's missing or unreadable gets its default, and one that's out of range gets the
// nearest value that isn't.
pub fn read(part: fn(Str) -> Text?) -> Bookmark {
  usual = Bookmark {}
  general = read_days(part("deadline") else "") else usual.draft.general
  Bookmark {
    history: read_number(part("history") else "", 1, last_history) else usual.history,
    known: (read_day(part("known")) else usual.known).clamp(record_opens, record_ends),
    fished: (read_day(part("fished")) else usual.fished).clamp(record_opens, last_season_ends),
    draft: read_draft(general, "", part),
    rival: read_days(part("rival") else "").map(days => read_draft(days, "rival-", part)),
  }
}

fn read_day(text: Text?) -> Day? { time.Date.parse(try text)?.day_number() }

fn read_draft(general: Int, prefix: Str, part: fn(Str) -> Text?) -> Draft {
  var draft = Draft { general, covers_corrections: part("{prefix}corrections") == "yes" }
  for fleet in Fleet.all {
    draft = draft.with_clause(fleet, read_clause(part("{prefix}{fleet.name}") else ""))
  }

  draft
}

// A fleet follows the general deadline unless the text is "exempt" or a number.
pub fn read_clause(text: Str) -> Clause {
  if text == "exempt" { return :exempt }
  if read_days(text) is some(days) { :own(days) } else { :general }
}

fn read_days(text: Str) -> Int? { read_number(text, 0, longest_deadline) }

// A number that's too long for an Int is out of range like any other, and not unreadable.
fn read_number(text: Str, low: Int, high: Int) -> Int? {
  require low <= high

  claim (result is none) == (parsed_int(text) is none)
  claim if parsed_int(text) is some(meant) { result == max(low, min(meant, high)) }

  number = text.parse_int() catch e {
    if e is :malformed { return none }
    if text.starts_with("-") { low } else { high }
  }

  number.clamp(low, high)
}

// Returns none for a fleet that follows the general deadline, since it needs no part.
pub fn clause_part(clause: Clause) -> Text? {
  match clause {
    :general => none
    :own(days) => "{days}"
    :exempt => "exempt"
  }
}

pub fn Bookmark.address(self) -> Href {
  start: Href = "?history={@history}&known={date_of(@known)}&fished={date_of(@fished)}"
  address = with_draft(start, "deadline", "", @draft)
  if @rival is some(rival) { with_draft(address, "rival", "rival-", rival) } else { address }
}

fn with_draft(start: Href, name: Str, prefix: Str, draft: Draft) -> Href {
  var address = web.with_query_param(start, name, "{draft.general}")
  for fleet in Fleet.all {
    address =
      web.with_query_param(address, "{prefix}{fleet.name}", clause_part(draft.clause(fleet)))
  }

  covers: Text? = if draft.covers_corrections { "yes" } else { none }
  web.with_query_param(address, "{prefix}corrections", covers)
}
