// The officials' tally: the total that was on their books on each day. It's what closes a fishery.
import ./calendar { Day }
import ./draft { Draft, are_corrections_covered }
import ./landing { Figure, Landing }
import ./running { Changes }
import ./season { Season, Terms }

// A deadline brings a slow figure forward, and doesn't change it.
fn arrival(landing: Landing, figure: Figure, draft: Draft?) -> Day {
  if draft?.deadline(landing.fleet) is some(days) and days < figure.received - landing.fished {
    return landing.fished + days
  }

  figure.received
}

// This says the same as `arrival` in a treaty's words, and is what the claims are measured by.
pub spec fn booked(landing: Landing, day: Day, draft: Draft?) -> Int {
  is_due = draft?.deadline(landing.fleet) is some(days) and landing.fished + days <= day
  if is_due and are_corrections_covered(draft) { return landing.tonnes() }
  if landing.report.received <= day { return landing.tonnes_on(day) }
  if is_due { landing.report.tonnes } else { 0 }
}

// Rule 7: however often it's corrected, a landing is booked at just one of its figures, or not at
// all.
pub proof fn a_landing_is_booked_once(landing: Landing, day: Day, draft: Draft?) {
  spec held = booked(landing, day, draft)
  claim held == 0
    or held == landing.report.tonnes
    or landing.corrections.any(it => it.tonnes == held)
}

pub spec fn on_the_books(landings: [Landing], day: Day, draft: Draft?) -> Int {
  landings.sum(landing => booked(landing, day, draft))
}

// The total on the books at the end of each day of the season.
pub fn tally(season: Season, draft: Draft?) -> List<Int> {
  claim result.size == season.terms.days()
  claim every day, total in result {
    total == on_the_books(season.landings, season.terms.opens + day, draft)
  }

  opens = season.terms.opens
  var changes = Changes(season.terms.days())
  for at, landing in season.landings {
    invariant every day in 0..season.terms.days() {
      changes.total_by(day) == on_the_books(season.landings[..at], opens + day, draft)
    }

    enter(edit changes, season.terms, landing, draft)
  }

  changes.totals()
}

// Enters a landing's report, and then each correction as the difference that it makes.
fn enter(edit changes: Changes, terms: Terms, landing: Landing, draft: Draft?) {
  require terms.opens <= landing.fished and changes.amounts.size == terms.days()

  claim changes.amounts.size == old changes.amounts.size
  claim every day in 0..changes.amounts.size {
    changes.total_by(day) == old changes.total_by(day) + booked(landing, terms.opens + day, draft)
  }

  opens = terms.opens
  is_covered = are_corrections_covered(draft)
  var standing = landing.report, arrives = arrival(landing, standing, draft)
  changes.add(arrives - opens, standing.tonnes)
  for at, correction in landing.corrections {
    invariant standing == (if at == 0 { landing.report } else { landing.corrections[at - 1] })
    invariant arrives
      == (if at == 0 or is_covered { arrival(landing, standing, draft) } else { standing.received })

    // The differences entered so far cancel out, leaving just the figure that stands.
    invariant every day in 0..changes.amounts.size {
      changes.total_by(day) - old changes.total_by(day)
        == (if arrives <= opens + day {
          standing.tonnes
        } else {
          booked(landing, opens + day, draft)
        })
    }

    arrives = if is_covered { arrival(landing, correction, draft) } else { correction.received }
    changes.add(arrives - opens, correction.tonnes - standing.tonnes)
    standing = correction
  }
}
