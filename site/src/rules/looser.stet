// Some corrections go down, so a draft that covers them can have less on the books than a looser
// one. This finds the looser draft that has the most, so that tightening never delays a closure.
import ./calendar { Day }
import ./draft { Deadline, Draft, is_as_strict, longest_deadline }
import ./fleet { Fleet }
import ./landing { Landing }
import ./running { Changes }
import ./tally { on_the_books }

// No looser draft ever has more than this on the books beyond a stricter one.
pub fn written_down(landings: [Landing]) -> Int {
  claim every day: Day, strict: Draft, looser: Draft {
    if strict.covers_corrections and is_as_strict(strict, looser) {
      on_the_books(landings, day, looser) <= on_the_books(landings, day, strict) + result
    }
  }

  landings.sum(landing => landing.heaviest() - landing.tonnes())
}

// Of a draft and all that are looser, the one with the most on the books on a day. A fleet's
// deadline moves only its own landings, so each fleet's can be chosen by itself.
pub fn fullest(landings: [Landing], day: Day, draft: Draft) -> Draft {
  require draft.covers_corrections

  claim is_as_strict(draft, result)
  claim every looser: Draft {
    if is_as_strict(draft, looser) {
      on_the_books(landings, day, looser) <= on_the_books(landings, day, result)
    }
  }

  var found = draft
  for done, fleet in Fleet.all {
    invariant is_as_strict(draft, found)
    invariant every other: Fleet {
      if Int(other) < done {
        is_fullest(landings, day, other, draft.deadline(other), found.deadline(other))
      } else {
        found.clause(other) == draft.clause(other)
      }
    }

    shortest = draft.deadline(fleet) else continue
    best = fullest_deadline(landings, day, fleet, shortest)
    found = found.with_clause(fleet, if best is some(days) { :own(days) } else { :exempt })
  }

  prove every looser: Draft {
    if is_as_strict(draft, looser) {
      on_the_books(landings, day, looser) <= on_the_books(landings, day, found)
    }
  } by {
    gains_add_up(landings, day, looser)
    gains_add_up(landings, day, found)
  }

  found
}

// No deadline from `shortest` up gains more than `chosen` does, and nor does an exemption.
spec fn is_fullest(
  landings: [Landing],
  day: Day,
  fleet: Fleet,
  shortest: Deadline?,
  chosen: Deadline?,
) -> Bool {
  most = gain(landings, day, fleet, chosen)
  0 <= most and every days in (shortest else longest_deadline + 1)..=longest_deadline {
    gain(landings, day, fleet, days) <= most
  }
}

// Returns none if it's best to exempt the fleet.
fn fullest_deadline(landings: [Landing], day: Day, fleet: Fleet, shortest: Deadline) -> Deadline? {
  claim shortest <= (result else shortest) and is_fullest(landings, day, fleet, shortest, result)

  gains = gains_by_deadline(landings, day, fleet)
  var best: Deadline? = none, most = 0
  for days in shortest..=longest_deadline {
    invariant shortest <= (best else shortest) and 0 <= most == gain(landings, day, fleet, best)

    if gains[days] > most { (best, most) = (days, gains[days]) }
  }

  best
}

// What a deadline adds to the tonnes that were really on the books for a fleet on a day.
spec fn gain(landings: [Landing], day: Day, fleet: Fleet, deadline: Deadline?) -> Int {
  days = deadline else return 0
  landings.sum(it => {
    if it.fleet == fleet and it.fished + days <= day { it.tonnes() - it.tonnes_on(day) } else { 0 }
  })
}

proof fn gains_add_up(landings: [Landing], day: Day, draft: Draft) {
  claim if draft.covers_corrections {
    on_the_books(landings, day, draft)
      == on_the_books(landings, day, none)
        + Fleet.all.sum(fleet => gain(landings, day, fleet, draft.deadline(fleet)))
  }
}

fn gains_by_deadline(landings: [Landing], day: Day, fleet: Fleet) -> List<Int> {
  claim result.size == longest_deadline + 1
  claim every days in 0..=longest_deadline { result[days] == gain(landings, day, fleet, days) }

  var changes = Changes(longest_deadline + 1)
  for at, landing in landings {
    invariant every days in 0..=longest_deadline {
      changes.total_by(days) == gain(landings[..at], day, fleet, days)
    }

    if landing.fleet != fleet or day < landing.fished { continue }

    // It counts for every deadline up to the landing's age.
    owed = landing.tonnes() - landing.tonnes_on(day)
    changes.add(0, owed)
    changes.add(day - landing.fished + 1, -owed)
  }

  changes.totals()
}
