// The page's state: two cursors, a draft of the treaty and any rival, and what was known where the
// cursors stand.
import router
import ./bookmark { Bookmark, last_history }
import ./records { whole_history }
import ./rules/calendar { Day, day_of, year_of }
import ./rules/draft { Clause, Draft, longest_deadline }
import ./rules/fleet { Fleet }
import ./rules/invent { last_season_ends, record_ends, record_opens }

const days_played_a_second = 24.0

fn linked() -> Bookmark { bookmark.read(name => router.query(name)) }

pub var history_number = linked().history
pub var known: Day = linked().known
pub var fished: Day = linked().fished
pub var draft: Draft = linked().draft
pub var rival: Draft? = linked().rival
pub var is_playing = false

// The whole history is private to this file. The views get only `archive`, which is how they're
// kept from using a report before it was received.
live history = whole_history(@history_number)

pub live archive = @history.as_of(@known)
pub live year = year_of(@fished)

// Nothing can be known of fishing that's still to come.
pub live through: Day = min(@fished, @known)

pub fn set_known(day: Day) {
  @is_playing = false
  @known = day.clamp(record_opens, record_ends)
}

pub fn set_fished(day: Day) {
  wanted = day.clamp(record_opens, last_season_ends)
  if year_of(wanted) != @year { @is_playing = false }
  @fished = wanted
}

pub fn set_deadline(days: Int) {
  @draft = @draft.with_general(days.clamp(0, longest_deadline))
}

pub fn set_clause(fleet: Fleet, clause: Clause) { @draft = @draft.with_clause(fleet, clause) }

pub fn clear_exceptions() {
  @draft = Draft { general: @draft.general, covers_corrections: @draft.covers_corrections }
}

pub fn set_covers_corrections(covers_corrections: Bool) {
  @draft = Draft { ..@draft, covers_corrections }
}

pub fn keep_as_rival() { @rival = @draft }

pub fn swap_drafts() {
  other = @rival else return
  @rival = @draft
  @draft = other
}

pub fn drop_rival() { @rival = none }

pub fn invent_another() { @history_number = @history_number % last_history + 1 }

// Shows the whole of a season. The date known stays, unless there would be nothing to see.
pub fn zoom_into(year: Int) {
  set_fished(day_of(year, 12, 31))
  if year_of(@known) < @year { set_known(@fished) }
}

// Plays on from the date known if that's during the season, and otherwise from its opening.
pub fn play_or_pause() {
  @is_playing = not @is_playing
  opens = day_of(@year, 1, 1)
  if @is_playing and not (opens <= @known < day_of(@year, 12, 31)) { @known = opens }
}

task play {
  run while @is_playing

  var last_frame = await Window.next_frame(), days_due = 0.0
  while @known < day_of(@year, 12, 31) {
    now = await Window.next_frame()

    // A hidden tab gets no frames, so a long gap counts as a short one.
    days_due += days_played_a_second * min(now - last_frame, 250.0) / 1000.0
    last_frame = now
    @known = min(@known + days_due.floor().to_int_clamped(0, 365), day_of(@year, 12, 31))
    days_due -= days_due.floor()
  }

  @is_playing = false
}

live shown = Bookmark {
  history: @history_number,
  known: @known,
  fished: @fished,
  draft: @draft,
  rival: @rival,
}

// The address catches up at a steady pace, since browsers limit how often it may change. Safari's
// limit is the lowest, at 100 times in 30 seconds.
task keep_address {
  run while @shown != linked()

  loop {
    await sleep(400ms)
    router.replace(@shown.address())
  }
}
