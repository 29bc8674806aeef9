// What each fleet hid from the officials, and what a draft would ask of it, over the seasons that
// the treaty counts.
import ./archive { Archive }
import ./calendar { Day }
import ./closure { is_open }
import ./draft { Draft }
import ./fleet { Fleet }
import ./landing { Landing }
import ./outcome { outcome }
import ./season { Season, caught_by, fleets_add_up }
import ./tally { on_the_books }
import ./tightening { stricter_is_never_worse }
import ./treaty { counted_seasons, is_late }

pub data Stake { unseen: Int = 0, reports: Int = 0, hurried: Int = 0, gives_up: Int = 0 }

// `fleets` is in the order of `Fleet.all`.
pub data Stakes { fleets: List<Stake>, overall: Stake }

pub fn stakes(archive: Archive, draft: Draft) -> Stakes {
  spec over = archive.seasons.filter(it => not is_open(it))
  claim result.fleets.size == Fleet.all.size
  claim every at, fleet in Fleet.all {
    result.fleets[at].unseen == over.sum(it => unseen_at_closure(it, fleet))
      and result.fleets[at].gives_up == over.sum(it => given_up(it, draft, fleet))
      and result.fleets[at].reports == over.sum(it => sent(it.landings, fleet))
      and result.fleets[at].hurried == over.sum(it => missed(it.landings, draft, fleet))
  }

  claim result.overall.unseen == result.fleets.sum(it => it.unseen)
    and result.overall.gives_up == result.fleets.sum(it => it.gives_up)
    and result.overall.reports == result.fleets.sum(it => it.reports)
    and result.overall.hurried == result.fleets.sum(it => it.hurried)

  // What the fleets give up adds up exactly to the catch that stays in the sea.
  claim result.fleets.sum(it => it.gives_up)
    == over.sum(it => outcome(it, none).tonnes - outcome(it, draft).tonnes)

  // No fleet is shown as gaining from a draft, or as hurried by one that exempts it.
  claim every at, fleet in Fleet.all {
    result.fleets[at].gives_up >= 0
      and (draft.clause(fleet) != :exempt or result.fleets[at].hurried == 0)
  }

  var fleets = List.filled(Fleet.all.size, Stake {})
  for done, season in counted_seasons(archive) {
    spec counted = over[..done]

    invariant fleets.size == Fleet.all.size
    invariant every at, fleet in Fleet.all {
      fleets[at].unseen == counted.sum(it => unseen_at_closure(it, fleet))
    }

    invariant every at, fleet in Fleet.all {
      fleets[at].gives_up == counted.sum(it => given_up(it, draft, fleet))
        and fleets[at].gives_up >= 0
    }

    invariant every at, fleet in Fleet.all {
      fleets[at].reports == counted.sum(it => sent(it.landings, fleet))
    }

    invariant every at, fleet in Fleet.all {
      fleets[at].hurried == counted.sum(it => missed(it.landings, draft, fleet))
    }

    invariant fleets.sum(it => it.gives_up)
      == counted.sum(it => outcome(it, none).tonnes - outcome(it, draft).tonnes)

    found = season_stakes(season, draft)
    fleets = List.filled_by(Fleet.all.size, at => fleets[at].plus(found[at]))
  }

  var overall = Stake {}
  for part in fleets { overall = overall.plus(part) }
  Stakes { fleets, overall }
}

// For each fleet, how much more overshoot would remain if the draft exempted it.
pub fn costs_of_exempting(archive: Archive, draft: Draft) -> List<Int> {
  spec over = archive.seasons.filter(it => not is_open(it))
  claim result.size == Fleet.all.size
  claim every at, fleet in Fleet.all { result[at] == over.sum(it => cost(it, draft, fleet)) }

  // Letting a fleet off is never shown as helping.
  claim every at in 0..result.size { result[at] >= 0 }

  var costs = List.filled(Fleet.all.size, 0)
  for season in counted_seasons(archive) {
    found = season_costs(season, draft)
    costs = List.filled_by(Fleet.all.size, at => costs[at] + found[at])
  }

  costs
}

// The figures in the words of the page, which are what the claims are measured by.
spec fn sent(landings: [Landing], fleet: Fleet) -> Int { landings.count(it => it.fleet == fleet) }

spec fn held_for(fleet: Fleet, landings: [Landing], day: Day) -> Int {
  on_the_books(landings.filter(it => it.fleet == fleet), day, none)
}

spec fn unseen_at_closure(season: Season, fleet: Fleet) -> Int {
  closed = outcome(season, none).closed else season.terms.ends
  caught_by(fleet, season.landings, closed) - held_for(fleet, season.landings, closed)
}

spec fn given_up(season: Season, draft: Draft, fleet: Fleet) -> Int {
  caught_by(fleet, season.landings, outcome(season, none).closed else season.terms.ends)
    - caught_by(fleet, season.landings, outcome(season, draft).closed else season.terms.ends)
}

spec fn missed(landings: [Landing], draft: Draft, fleet: Fleet) -> Int {
  days = draft.deadline(fleet) else return 0
  landings.count(it => it.fleet == fleet and it.fished + days < it.report.received)
}

spec fn cost(season: Season, draft: Draft, fleet: Fleet) -> Int {
  outcome(season, draft.with_clause(fleet, :exempt)).overshoot - outcome(season, draft).overshoot
}

fn season_costs(season: Season, draft: Draft) -> List<Int> {
  claim result.size == Fleet.all.size
  claim every at, fleet in Fleet.all {
    result[at] == cost(season, draft, fleet) and result[at] >= 0
  }

  replay = outcome(season, draft)
  Fleet.all.map(fleet => {
    looser = draft.with_clause(fleet, :exempt)
    without = outcome(season, looser)
    proof stricter_is_never_worse(season, draft, replay.closed, looser, without.closed)
    without.overshoot - replay.overshoot
  })
}

fn season_stakes(season: Season, draft: Draft) -> List<Stake> {
  claim result.size == Fleet.all.size
  claim every at, fleet in Fleet.all {
    result[at].unseen == unseen_at_closure(season, fleet)
      and result[at].gives_up == given_up(season, draft, fleet)
      and result[at].reports == sent(season.landings, fleet)
      and result[at].hurried == missed(season.landings, draft, fleet)
      and result[at].gives_up >= 0
  }

  claim result.sum(it => it.gives_up)
    == outcome(season, none).tonnes - outcome(season, draft).tonnes

  (actual, replay) = (outcome(season, none), outcome(season, draft))
  (really, would) = (actual.closed else season.terms.ends, replay.closed else season.terms.ends)

  // No draft closes a season later than it really closed.
  proof stricter_is_never_worse(season, draft, replay.closed, none, actual.closed)
  found = Fleet.all.map(fleet => stake(season.landings, fleet, draft, really, would))
  prove found.sum(it => it.gives_up)
    == Fleet.all.sum(fleet => caught_by(fleet, season.landings, really))
      - Fleet.all.sum(fleet => caught_by(fleet, season.landings, would))
  proof fleets_add_up(season.landings, really)
  proof fleets_add_up(season.landings, would)
  found
}

// Fishing `really` stopped after one day, and `would` have after another.
fn stake(landings: [Landing], fleet: Fleet, draft: Draft, really: Day, would: Day) -> Stake {
  proved require would <= really

  claim result.gives_up == caught_by(fleet, landings, really) - caught_by(fleet, landings, would)
  claim result.gives_up >= 0
  claim result.unseen == caught_by(fleet, landings, really) - held_for(fleet, landings, really)
  claim result.reports == sent(landings, fleet)
  claim result.hurried == missed(landings, draft, fleet)

  var found = Stake {}
  for landing in landings {
    if landing.fleet != fleet { continue }
    found.reports += 1
    if is_late(landing, draft) { found.hurried += 1 }
    if really < landing.fished { continue }
    found.unseen += landing.tonnes() - landing.tonnes_on(really)
    if would < landing.fished { found.gives_up += landing.tonnes() }
  }

  found
}

fn Stake.plus(self, other: Stake) -> Stake {
  Stake {
    unseen: @unseen + other.unseen,
    reports: @reports + other.reports,
    hurried: @hurried + other.hurried,
    gives_up: @gives_up + other.gives_up,
  }
}
