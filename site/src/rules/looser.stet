// Some corrections go down, so a draft that covers them can have less on the books than a looser
// one. This finds the looser draft that has the most, so that tightening never delays a closure.
import ./calendar { Day }
import ./draft { Clause, Deadline, Draft, longest_deadline }
import ./fleet { Fleet }
import ./landing { Landing }
import ./running { Changes }

// No looser draft ever has more than this on the books beyond a stricter one.
pub fn written_down(landings: [Landing]) -> Int {
  landings.sum(landing => landing.heaviest() - landing.tonnes())
}

// Of a draft and all that are looser, the one with the most on the books on a day. A fleet's
// deadline moves only its own landings, so each fleet's can be chosen by itself.
pub fn fullest(landings: [Landing], day: Day, draft: Draft) -> Draft {
  require draft.covers_corrections

  var found = draft
  for fleet in Fleet.all {
    shortest = draft.deadline(fleet) else continue
    found = found.with_clause(fleet, fullest_clause(landings, day, fleet, shortest))
  }

  found
}

fn fullest_clause(landings: [Landing], day: Day, fleet: Fleet, shortest: Deadline) -> Clause {
  gains = gains_by_deadline(landings, day, fleet)
  var best = Clause.exempt, most = 0
  for days in shortest..=longest_deadline {
    if gains[days] > most { (best, most) = (:own(days), gains[days]) }
  }

  best
}

// For each deadline, what it adds to the tonnes that were really on the books for a fleet on a day.
fn gains_by_deadline(landings: [Landing], day: Day, fleet: Fleet) -> List<Int> {
  var changes = Changes(longest_deadline + 1)
  for landing in landings {
    if landing.fleet != fleet or day < landing.fished { continue }

    // It counts for every deadline up to the landing's age.
    owed = landing.tonnes() - landing.tonnes_on(day)
    changes.add(0, owed)
    changes.add(day - landing.fished + 1, -owed)
  }

  changes.totals()
}
