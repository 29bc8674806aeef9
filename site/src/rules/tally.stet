// The officials' tally: the total that was on their books on each day. It's what closes a fishery.
import ./calendar { Day }
import ./draft { Clause, Draft }
import ./fleet { Fleet }
import ./landing { Figure, Landing, figures_stop_at }
import ./looser { fullest, written_down }
import ./running { Changes }
import ./season { Season, Terms, caught }

pub fn covers_corrections(draft: Draft?) -> Bool {
  // `booked` calls this too, so a slip here would otherwise leave the claims about the tally true.
  claim result == (draft is some(terms) and terms.covers_corrections)

  draft?.covers_corrections else false
}

// A deadline brings a slow figure forward, and doesn't change it.
fn arrival(landing: Landing, figure: Figure, draft: Draft?) -> Day {
  if draft?.deadline(landing.fleet) is some(days) and days < figure.received - landing.fished {
    return landing.fished + days
  }

  figure.received
}

// This says the same as `arrival` in a treaty's words, and is what the claims are measured by.
pub spec fn booked(landing: Landing, day: Day, draft: Draft?) -> Int {
  is_due = draft?.deadline(landing.fleet) is some(days) and landing.fished + days <= day
  if is_due and covers_corrections(draft) { return landing.tonnes() }
  if landing.report.received <= day { return landing.tonnes_on(day) }
  if is_due { landing.report.tonnes } else { 0 }
}

// However often it's corrected, a landing is booked at just one of its figures, or not at all.
pub proof fn a_landing_is_booked_once(landing: Landing, day: Day, draft: Draft?) {
  spec held = booked(landing, day, draft)
  claim held == 0
    or held == landing.report.tonnes
    or landing.corrections.any(it => it.tonnes == held)
}

pub spec fn on_the_books(landings: [Landing], day: Day, draft: Draft?) -> Int {
  landings.sum(landing => booked(landing, day, draft))
}

// The total on the books at the end of each day of the season.
pub fn tally(season: Season, draft: Draft?) -> List<Int> {
  claim result.size == season.terms.days()
  claim every day, total in result {
    total == on_the_books(season.landings, season.terms.opens + day, draft)
  }

  opens = season.terms.opens
  var changes = Changes(season.terms.days())
  for at, landing in season.landings {
    invariant every day in 0..season.terms.days() {
      changes.total_by(day) == on_the_books(season.landings[..at], opens + day, draft)
    }

    enter(edit changes, season.terms, landing, draft)
  }

  changes.totals()
}

// Enters a landing's report, and then each correction as the difference that it makes.
fn enter(edit changes: Changes, terms: Terms, landing: Landing, draft: Draft?) {
  require terms.opens <= landing.fished and changes.amounts.size == terms.days()

  claim changes.amounts.size == old changes.amounts.size
  claim every day in 0..changes.amounts.size {
    changes.total_by(day) == old changes.total_by(day) + booked(landing, terms.opens + day, draft)
  }

  opens = terms.opens
  is_covered = covers_corrections(draft)
  var standing = landing.report, arrives = arrival(landing, standing, draft)
  changes.add(arrives - opens, standing.tonnes)
  for at, correction in landing.corrections {
    invariant standing == (if at == 0 { landing.report } else { landing.corrections[at - 1] })
    invariant arrives
      == (if at == 0 or is_covered { arrival(landing, standing, draft) } else { standing.received })

    // The differences entered so far cancel out, leaving just the figure that stands.
    invariant every day in 0..changes.amounts.size {
      changes.total_by(day) - old changes.total_by(day)
        == (if arrives <= opens + day {
          standing.tonnes
        } else {
          booked(landing, opens + day, draft)
        })
    }

    arrives = if is_covered { arrival(landing, correction, draft) } else { correction.received }
    changes.add(arrives - opens, correction.tonnes - standing.tonnes)
    standing = correction
  }
}

// A draft that covers corrections also goes by the tally of any that's looser, since owning up to a
// lower weight mustn't keep a fishery open for longer.
spec fn has_reached_quota(season: Season, day: Day, draft: Draft?) -> Bool {
  if on_the_books(season.landings, day, draft) >= season.terms.quota { return true }
  draft is some(strict) and strict.covers_corrections and any looser: Draft {
    is_as_strict(strict, looser)
      and on_the_books(season.landings, day, looser) >= season.terms.quota
  }
}

// The fishery closes at the end of the first day on which the tally reaches the quota. It stays
// closed, even if a correction then takes the tally back below it.
pub spec fn closes_on(season: Season, draft: Draft?, closed: Day?) -> Bool {
  terms = season.terms
  was_under = every day in terms.opens..(closed else terms.ends + 1) {
    not has_reached_quota(season, day, draft)
  }

  last = closed else return was_under
  was_under and terms.opens <= last <= terms.ends and has_reached_quota(season, last, draft)
}

pub fn closing_day(season: Season, draft: Draft?) -> Day? {
  claim closes_on(season, draft, result)
  claim if result is some(closed) { closed <= season.known_on }

  (opens, quota, totals) = (season.terms.opens, season.terms.quota, tally(season, draft))
  if draft is some(strict) and strict.covers_corrections {
    // Trying the looser drafts on every day would be too slow to follow a cursor.
    near = quota - written_down(season.landings)
    for at in 0..season.days_so_far() {
      invariant every day in opens..opens + at { not has_reached_quota(season, day, draft) }

      if totals[at] < near { continue }
      if totals[at] >= quota
          or tally(season, fullest(season.landings, opens + at, strict))[at] >= quota {
        return opens + at
      }
    }

    prove every day in opens..=season.terms.ends { not has_reached_quota(season, day, draft) } by {
      if season.known_on < day { all_is_in(season, day, strict) }
    }

    return none
  }

  opens + try totals.find_where(total => total >= quota)
}

// Once the date known has come, no figure is left to bring forward.
proof fn all_is_in(season: Season, day: Day, draft: Draft) {
  require season.known_on < day

  claim if has_reached_quota(season, day, draft) {
    season.terms.opens <= season.known_on
      and on_the_books(season.landings, season.known_on, draft) >= season.terms.quota
  }
}

// Both cover corrections or neither does, and every fleet that has a deadline in `loose` has one in
// `strict` that's no longer.
pub spec fn is_as_strict(strict: Draft, loose: Draft?) -> Bool {
  if loose is some(other) and other.covers_corrections != strict.covers_corrections { return false }
  every fleet: Fleet {
    if loose?.deadline(fleet) is some(longer) {
      strict.deadline(fleet) is some(days) and days <= longer
    }
  }
}

// A stricter draft never closes the fishery later than a looser one, or than none at all, and so it
// never lets more be caught.
pub proof fn stricter_is_never_worse(
  season: Season,
  strict: Draft,
  strict_closure: Day?,
  loose: Draft?,
  loose_closure: Day?,
) {
  require is_as_strict(strict, loose)
  require closes_on(season, strict, strict_closure) and closes_on(season, loose, loose_closure)

  claim if loose_closure is some(later) { strict_closure is some(sooner) and sooner <= later }
  claim caught(season.landings, strict_closure else season.terms.ends)
    <= caught(season.landings, loose_closure else season.terms.ends)

  if loose_closure is some(closed) { stricter_has_reached_quota(season, closed, strict, loose) }
}

proof fn stricter_has_reached_quota(season: Season, day: Day, strict: Draft, loose: Draft?) {
  require is_as_strict(strict, loose) and has_reached_quota(season, day, loose)

  claim has_reached_quota(season, day, strict)

  if not strict.covers_corrections {
    stricter_books_more(season.landings, day, strict, loose)
  } else if loose is none {
    // What really happened is the same as the loosest draft of all.
    all_exempt = Draft { ..strict, clauses: [:exempt; Fleet.all.size] }
    prove is_as_strict(strict, all_exempt)
    prove on_the_books(season.landings, day, all_exempt) == on_the_books(season.landings, day, none)
  }
}

// While corrections keep their dates, each landing has at least as much on the books under the
// stricter draft, on any day.
proof fn stricter_books_more(landings: [Landing], day: Day, strict: Draft, loose: Draft?) {
  require is_as_strict(strict, loose) and not strict.covers_corrections

  claim on_the_books(landings, day, loose) <= on_the_books(landings, day, strict)
}

// Tightening one fleet's deadline, or ending its exemption, with the rest unchanged, never closes a
// season later or lets more be caught.
pub proof fn tightening_is_never_worse(
  season: Season,
  draft: Draft,
  closure: Day?,
  fleet: Fleet,
  clause: Clause,
  new_closure: Day?,
) {
  spec tightened = draft.with_clause(fleet, clause)

  require tightened.deadline(fleet) is some(days) and days <= (draft.deadline(fleet) else days)
  require closes_on(season, draft, closure) and closes_on(season, tightened, new_closure)

  claim if closure is some(later) { new_closure is some(sooner) and sooner <= later }
  claim caught(season.landings, new_closure else season.terms.ends)
    <= caught(season.landings, closure else season.terms.ends)

  stricter_is_never_worse(season, tightened, new_closure, draft, closure)
}

// A closure is never foreseen, and one that has happened is never moved by what arrives later.
pub proof fn closure_is_known_on_its_day(
  season: Season,
  closure: Day?,
  earlier: Season,
  closure_then: Day?,
) {
  require earlier.terms == season.terms
  require earlier.landings == season.landings.filter_map(it => it.as_of(earlier.known_on))
  require closes_on(season, none, closure) and closes_on(earlier, none, closure_then)

  claim match closure {
    some(closed) if closed <= earlier.known_on => closure_then == closed
    else => closure_then is none
  }

  prove every day in season.terms.opens..=season.terms.ends {
    has_reached_quota(earlier, day, none)
      == has_reached_quota(season, min(day, earlier.known_on), none)
  } by {
    books_stop_at(season.landings, earlier.known_on, day)
  }
}

// Looking back from `known` finds the books as they really were up to then, and no change after it.
proof fn books_stop_at(landings: [Landing], known: Day, day: Day) {
  claim on_the_books(landings.filter_map(it => it.as_of(known)), day, none)
    == on_the_books(landings, min(day, known), none)

  landing = landings.last() else return
  books_stop_at(landings[..landings.size - 1], known, day)
  if landing.as_of(known) is some(seen) { figures_stop_at(landing, seen, known, day) }
}
