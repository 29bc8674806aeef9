// What each fleet hid from the officials, and what a draft would ask of it, over the seasons that
// the treaty counts.
import ./archive { Archive }
import ./calendar { Day }
import ./draft { Draft }
import ./fleet { Fleet }
import ./landing { Landing }
import ./outcome { outcome }
import ./season { Season, caught_by }
import ./tally { closing_day, on_the_books }
import ./treaty { bargain, has_stopped, is_late, is_open }

pub data Stake { unseen: Int = 0, reports: Int = 0, hurried: Int = 0, gives_up: Int = 0 }

// `fleets` is in the order of `Fleet.all`.
pub data Stakes { fleets: List<Stake>, overall: Stake }

pub fn stakes(archive: Archive, draft: Draft) -> Stakes {
  spec over = archive.seasons.filter(it => not is_open(it))
  claim result.fleets.size == Fleet.all.size
  claim every at, fleet in Fleet.all {
    result.fleets[at].unseen == over.sum(it => unseen_at_closure(it, fleet))
      and result.fleets[at].gives_up == over.sum(it => given_up(it, draft, fleet))
      and result.fleets[at].reports == over.sum(it => sent_by(fleet, it.landings).size)
      and result.fleets[at].hurried == over.sum(it => missed(it, draft, fleet))
  }

  claim result.overall.unseen == result.fleets.sum(it => it.unseen)
    and result.overall.gives_up == result.fleets.sum(it => it.gives_up)
    and result.overall.reports == result.fleets.sum(it => it.reports)
    and result.overall.hurried == result.fleets.sum(it => it.hurried)

  // What the fleets give up adds up exactly to the catch that stays in the sea.
  claim result.fleets.sum(it => it.gives_up)
    == over.sum(it => outcome(it, none).tonnes - outcome(it, draft).tonnes)

  // No fleet is shown as gaining from a draft, or as hurried by one that exempts it.
  claim every at, fleet in Fleet.all {
    result.fleets[at].gives_up >= 0
      and (draft.clause(fleet) != :exempt or result.fleets[at].hurried == 0)
  }

  var fleets = List.filled(Fleet.all.size, Stake {})
  for season in archive.seasons {
    if not has_stopped(season) { continue }
    found = season_stakes(season, draft)
    fleets = List.filled_by(Fleet.all.size, at => total([fleets[at], found[at]]))
  }

  Stakes { overall: total(fleets), fleets }
}

// For each fleet, how much more overshoot would remain if the draft exempted it.
pub fn costs_of_exempting(archive: Archive, draft: Draft) -> List<Int> {
  claim result.size == Fleet.all.size
  claim every at, fleet in Fleet.all {
    result[at]
      == bargain(archive, draft.with_clause(fleet, :exempt)).overshoot
        - bargain(archive, draft).overshoot
  }

  // Letting a fleet off is never shown as helping.
  claim every cost in result { cost >= 0 }

  remaining = bargain(archive, draft).overshoot
  Fleet.all.map(fleet => bargain(archive, draft.with_clause(fleet, :exempt)).overshoot - remaining)
}

// The figures in the words of the page, which are what the claims are measured by.
spec fn sent_by(fleet: Fleet, landings: [Landing]) -> [Landing] {
  landings.filter(it => it.fleet == fleet)
}

spec fn unseen_at_closure(season: Season, fleet: Fleet) -> Int {
  closed = closing_day(season, none) else season.terms.ends
  caught_by(fleet, season.landings, closed)
    - on_the_books(sent_by(fleet, season.landings), closed, none)
}

spec fn given_up(season: Season, draft: Draft, fleet: Fleet) -> Int {
  caught_by(fleet, season.landings, closing_day(season, none) else season.terms.ends)
    - caught_by(fleet, season.landings, closing_day(season, draft) else season.terms.ends)
}

spec fn missed(season: Season, draft: Draft, fleet: Fleet) -> Int {
  days = draft.deadline(fleet) else return 0
  season.landings.count(it => it.fleet == fleet and it.fished + days < it.report.received)
}

fn season_stakes(season: Season, draft: Draft) -> List<Stake> {
  really = closing_day(season, none) else season.terms.ends
  would = closing_day(season, draft) else season.terms.ends
  Fleet.all.map(fleet => stake(season.landings, fleet, draft, really, would))
}

// Fishing `really` stopped after one day, and `would` have after another.
fn stake(landings: [Landing], fleet: Fleet, draft: Draft, really: Day, would: Day) -> Stake {
  var found = Stake {}
  for landing in landings {
    if landing.fleet != fleet { continue }
    found.reports += 1
    if is_late(landing, draft) { found.hurried += 1 }
    if really < landing.fished { continue }
    found.unseen += landing.tonnes() - landing.tonnes_on(really)
    if would < landing.fished { found.gives_up += landing.tonnes() }
  }

  found
}

fn total(parts: [Stake]) -> Stake {
  Stake {
    unseen: parts.sum(it => it.unseen),
    reports: parts.sum(it => it.reports),
    hurried: parts.sum(it => it.hurried),
    gives_up: parts.sum(it => it.gives_up),
  }
}
