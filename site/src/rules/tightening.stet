// The proof of rule 4: a stricter draft never closes a season later, or lets more be caught.
import ./calendar { Day }
import ./closure { closes_on, has_reached_quota }
import ./draft { Clause, Draft, is_as_strict }
import ./fleet { Fleet }
import ./landing { Landing }
import ./season { Season, caught }
import ./tally { on_the_books }

// Tightening one fleet's deadline, or ending its exemption, with the rest unchanged, never closes a
// season later or lets more be caught.
pub proof fn tightening_is_never_worse(
  season: Season,
  draft: Draft,
  closure: Day?,
  fleet: Fleet,
  clause: Clause,
  new_closure: Day?,
) {
  spec tightened = draft.with_clause(fleet, clause)

  require tightened.deadline(fleet) is some(days) and days <= (draft.deadline(fleet) else days)
  require closes_on(season, draft, closure) and closes_on(season, tightened, new_closure)

  claim if closure is some(later) { new_closure is some(sooner) and sooner <= later }
  claim caught(season.landings, new_closure else season.terms.ends)
    <= caught(season.landings, closure else season.terms.ends)

  stricter_is_never_worse(season, tightened, new_closure, draft, closure)
}

// A stricter draft never closes the fishery later than a looser one, or than none at all, and so it
// never lets more be caught.
pub proof fn stricter_is_never_worse(
  season: Season,
  strict: Draft,
  strict_closure: Day?,
  loose: Draft?,
  loose_closure: Day?,
) {
  require is_as_strict(strict, loose)
  require closes_on(season, strict, strict_closure) and closes_on(season, loose, loose_closure)

  claim if loose_closure is some(later) { strict_closure is some(sooner) and sooner <= later }
  claim caught(season.landings, strict_closure else season.terms.ends)
    <= caught(season.landings, loose_closure else season.terms.ends)

  if loose_closure is some(closed) { stricter_has_reached_quota(season, closed, strict, loose) }
}

proof fn stricter_has_reached_quota(season: Season, day: Day, strict: Draft, loose: Draft?) {
  require is_as_strict(strict, loose) and has_reached_quota(season, day, loose)

  claim has_reached_quota(season, day, strict)

  if not strict.covers_corrections {
    stricter_books_more(season.landings, day, strict, loose)
  } else if loose is none {
    // What really happened is the same as the loosest draft of all.
    all_exempt = Draft { ..strict, clauses: [:exempt; Fleet.all.size] }
    prove is_as_strict(strict, all_exempt)
    prove on_the_books(season.landings, day, all_exempt) == on_the_books(season.landings, day, none)
  }
}

// While corrections keep their dates, each landing has at least as much on the books under the
// stricter draft, on any day.
proof fn stricter_books_more(landings: [Landing], day: Day, strict: Draft, loose: Draft?) {
  require is_as_strict(strict, loose) and not strict.covers_corrections

  claim on_the_books(landings, day, loose) <= on_the_books(landings, day, strict)
}
