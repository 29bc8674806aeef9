// A slow, plain model of what the page should show. It reads the invented landings' raw figures,
// and shares no arithmetic with the rules.
import ./rules/fleet { Fleet }
import ./rules/landing { Landing }
import ./rules/season { Season }

// The model's own shape for a draft. `deadlines` has the days that each fleet is allowed, in the
// order of `Fleet.all`, or none for one that reports as it really did.
pub data PlainDraft { deadlines: [Int?; Fleet.all.size], covers_corrections: Bool = false }

// What really happened.
pub const no_draft = PlainDraft { deadlines: [none; Fleet.all.size] }

pub fn all_within(days: Int) -> PlainDraft { PlainDraft { deadlines: [days; Fleet.all.size] } }

pub fn PlainDraft.giving(self, fleet: Fleet, days: Int?) -> PlainDraft {
  var changed = self
  changed.deadlines[Int(fleet)] = days
  changed
}

pub fn PlainDraft.exempting(self, fleet: Fleet) -> PlainDraft { @giving(fleet, none) }

pub fn PlainDraft.covering_corrections(self) -> PlainDraft {
  PlainDraft { ..self, covers_corrections: true }
}

fn PlainDraft.deadline(self, fleet: Fleet) -> Int? { @deadlines[Int(fleet)] }

pub fn weight(landing: Landing, known: Int) -> Int {
  var tonnes = 0
  for figure in [landing.report] + landing.corrections {
    if figure.received <= known { tonnes = figure.tonnes }
  }

  tonnes
}

pub fn reported(season: Season, fished: Int, known: Int, fleet: Fleet? = none) -> Int {
  season.landings
    .filter(it => it.fished <= fished and it.fleet == (fleet else it.fleet))
    .sum(it => weight(it, known))
}

// Adds up every report that had been received by the date known, and would have been in by `today`.
// If the draft covers corrections, one that's due has its newest figure.
pub fn counted(season: Season, today: Int, known: Int, draft: PlainDraft = no_draft) -> Int {
  season.landings.sum(it => {
    is_due = draft.deadline(it.fleet) is some(days)
      and today - it.fished >= days
      and it.report.received <= known
    if is_due and draft.covers_corrections { return weight(it, known) }
    weight(it, if is_due { max(today, it.report.received) } else { today })
  })
}

// The most that's counted on a day if corrections are covered, and each fleet may be given longer.
fn most_counted(season: Season, today: Int, known: Int, draft: PlainDraft) -> Int {
  really = counted(season, today, known)
  really + Fleet.all.sum(fleet => {
    shortest = draft.deadline(fleet) else return 0

    // A deadline that's longer than the season so far is the same as none.
    var most = really
    for days in shortest..=min(90, today - season.terms.opens) {
      alone = no_draft.giving(fleet, days).covering_corrections()
      most = max(most, counted(season, today, known, draft: alone))
    }

    most - really
  })
}

// Walks through the season a day at a time.
pub fn closure(season: Season, known: Int, draft: PlainDraft = no_draft) -> Int? {
  for today in season.terms.opens..=min(season.terms.ends, known) {
    total = if draft.covers_corrections {
      most_counted(season, today, known, draft)
    } else {
      counted(season, today, known, draft: draft)
    }

    if total >= season.terms.quota { return today }
  }

  none
}

pub fn overshoot(season: Season, known: Int, draft: PlainDraft = no_draft) -> Int {
  fished_until = closure(season, known, draft: draft) else season.terms.ends
  max(reported(season, fished_until, known) - season.terms.quota, 0)
}

// A fleet's tonnes unseen at closure, reports hurried, tonnes given up and cost if exempt, over the
// seasons that had ended.
pub fn fleet_figures(history: [Season], known: Int, fleet: Fleet, draft: PlainDraft) -> List<Int> {
  var unseen = 0, hurried = 0, given_up = 0, if_exempt = 0
  for season in history {
    closed = closure(season, known) else season.terms.ends
    if known < closed { continue }
    would_close = closure(season, known, draft: draft) else season.terms.ends
    caught = reported(season, closed, known, fleet: fleet)
    unseen += caught - reported(season, closed, closed, fleet: fleet)
    given_up += caught - reported(season, would_close, known, fleet: fleet)
    if draft.deadline(fleet) is some(days) {
      hurried += season.landings.count(
        it => it.fleet == fleet and it.fished + days < it.report.received <= known
      )
    }

    if_exempt += overshoot(season, known, draft: draft.exempting(fleet))
      - overshoot(season, known, draft: draft)
  }

  [unseen, hurried, given_up, if_exempt]
}

// For each wait up to the longest seen, the share of a fleet's reports that take no longer. Each
// longer delay is compared only with quicker reports of landings old enough to have shown it.
pub fn shares(history: [Season], year: Int, known: Int, fleet: Fleet) -> List<F64> {
  reports = history
    .filter(season => year - season.terms.year is 0..=2)
    .flat_map(season => season.landings.filter(it => it.fleet == fleet))
    .filter(it => it.report.received <= known)
    .map(it => (it.report.received - it.fished, known - it.fished))
  longest = reports.map(it => it.0).max() else return []
  odds = List.filled_by(longest + 1, delay => {
    quicker = max(reports.count(it => it.0 < delay <= it.1), 1)
    F64(quicker) / F64(quicker + reports.count(it => it.0 == delay))
  })

  List.filled_by(longest + 1, wait => {
    var share = if reports.any(it => it.0 <= wait) { 1.0 } else { 0.0 }
    for longer in odds[wait + 1..] { share *= longer }
    share
  })
}

fn last_fishing(season: Season, known: Int) -> Int {
  closure(season, known) else min(known, season.terms.ends)
}

// Tonnes for each day's worth of reports, counting a day 1% less than the day after it.
fn pace(season: Season, known: Int, fleet: Fleet, arrived: [F64], before: F64?) -> F64 {
  last = last_fishing(season, known)
  var days = if before is none { 0.0 } else { 15.0 * 0.99.pow(F64(last + 1 - season.terms.opens)) }
  var tonnes = days * (before else 0.0)
  for fished in season.terms.opens..=last {
    worth = 0.99.pow(F64(last - fished))
    landings = season.landings.filter(it => it.fleet == fleet and it.fished == fished)
    tonnes += worth * F64(landings.sum(it => weight(it, known)))
    days += worth * (arrived.get(known - fished) else 1.0)
  }

  if before is not none or days >= 15.0 { return tonnes / days }

  // The rest of 15 days are filled in at a fifth of the quota, spread over the season.
  length = season.terms.ends + 1 - season.terms.opens
  tonnes / 15.0 + (1.0 - days / 15.0) * F64(season.terms.quota) / 5.0 / F64(length)
}

// What a fleet is thought to have fished by one date and not reported by another, before rounding.
pub fn unreported(history: [Season], year: Int, fished: Int, known: Int, fleet: Fleet) -> F64 {
  season = history.first_where(it => it.terms.year == year) else panic("there is no such season")
  arrived = shares(history, year, known, fleet)
  before = history
    .first_where(it => it.terms.year == year - 1)
    .map(it => pace(it, known, fleet, arrived, none))
  var days_missing = 0.0
  for each_day in season.terms.opens..=min(fished, last_fishing(season, known)) {
    days_missing += 1.0 - (arrived.get(known - each_day) else 1.0)
  }

  days_missing * pace(season, known, fleet, arrived, before)
}

// The model multiplies in another order, so an exact half may be rounded either way.
pub fn rounds_to(exact: F64, whole: Int) -> Bool { (exact - F64(whole)).abs() <= 0.500001 }
