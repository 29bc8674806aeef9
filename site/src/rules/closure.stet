// When a season closes, really or under a draft, and so when its fishing stops.
import ./calendar { Day }
import ./draft { Draft, are_corrections_covered, is_as_strict }
import ./looser { fullest, written_down }
import ./season { Season }
import ./tally { on_the_books, tally }

// A draft that covers corrections also goes by the tally of any that's looser, since owning up to a
// lower weight mustn't keep a fishery open for longer.
pub spec fn has_reached_quota(season: Season, day: Day, draft: Draft?) -> Bool {
  if on_the_books(season.landings, day, draft) >= season.terms.quota { return true }
  draft is some(strict) and strict.covers_corrections and any looser: Draft {
    is_as_strict(strict, looser)
      and on_the_books(season.landings, day, looser) >= season.terms.quota
  }
}

// The fishery closes at the end of the first day on which the tally reaches the quota. It stays
// closed, even if a correction then takes the tally back below it.
pub spec fn closes_on(season: Season, draft: Draft?, closed: Day?) -> Bool {
  terms = season.terms
  was_under = every day in terms.opens..(closed else terms.ends + 1) {
    not has_reached_quota(season, day, draft)
  }

  last = closed else return was_under
  was_under and terms.opens <= last <= terms.ends and has_reached_quota(season, last, draft)
}

pub fn closing_day(season: Season, draft: Draft?) -> Day? {
  claim closes_on(season, draft, result)
  claim if result is some(closed) { closed <= season.known_on }

  (opens, quota, totals) = (season.terms.opens, season.terms.quota, tally(season, draft))

  // Trying the looser drafts on every day would be too slow to follow a cursor. None of them is
  // ever further ahead than this, so they're tried only when the tally is that close to the quota.
  greatest_lead = if are_corrections_covered(draft) { written_down(season.landings) } else { 0 }
  for at in 0..season.days_so_far() {
    invariant every day in opens..opens + at { not has_reached_quota(season, day, draft) }

    shortfall = quota - totals[at]
    if shortfall <= 0 { return opens + at }
    if shortfall <= greatest_lead and draft is some(strict) {
      looser = fullest(season.landings, opens + at, strict)
      if tally(season, looser)[at] >= quota { return opens + at }
    }
  }

  prove every day in opens..=season.terms.ends { not has_reached_quota(season, day, draft) } by {
    if season.known_on < day { all_is_in(season, day, draft) }
  }

  none
}

// Once the date known has come, no figure is left to bring forward.
proof fn all_is_in(season: Season, day: Day, draft: Draft?) {
  require season.known_on < day

  claim if has_reached_quota(season, day, draft) {
    season.terms.opens <= season.known_on
      and on_the_books(season.landings, season.known_on, draft) >= season.terms.quota
  }
}

// Fishing goes on until the season's last day, unless the tally reaches the quota first.
pub spec fn is_open(season: Season) -> Bool {
  season.known_on < season.terms.ends and closes_on(season, none, none)
}

pub fn has_stopped(season: Season) -> Bool {
  claim result == not is_open(season)

  season.terms.ends <= season.known_on or closing_day(season, none) is not none
}

// The last day on which there can have been any fishing so far.
pub fn last_fished(season: Season) -> Day {
  claim result <= season.known_on and result <= season.terms.ends
  claim every day in season.terms.opens..result {
    on_the_books(season.landings, day, none) < season.terms.quota
  }

  claim result == season.known_on
    or result == season.terms.ends
    or on_the_books(season.landings, result, none) >= season.terms.quota

  closing_day(season, none) else min(season.known_on, season.terms.ends)
}
