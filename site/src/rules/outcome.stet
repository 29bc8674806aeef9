// How a season turned out against its quota, or would have under a draft of the treaty.
import ./calendar { Day }
import ./closure { closes_on, closing_day }
import ./draft { Draft }
import ./season { Season, caught }
import ./tally { on_the_books }

pub data Outcome { closed: Day?, tonnes: Int, overshoot: Int }

// Under a draft, the boats fish just as they did until the earlier closure, and then stop.
pub fn outcome(season: Season, draft: Draft?) -> Outcome {
  claim closes_on(season, draft, result.closed)
  claim result.tonnes == caught(season.landings, result.closed else season.terms.ends)
  claim result.overshoot == max(result.tonnes - season.terms.quota, 0)

  closed = closing_day(season, draft)
  tonnes = season.catch_through(closed else season.terms.ends)
  Outcome { closed, tonnes, overshoot: max(tonnes - season.terms.quota, 0) }
}

// Where a catch came from: what was on the books on the last day of fishing, the first reports that
// came after it, and the net effect of the corrections that came after it.
pub data Breakdown { on_the_day: Int = 0, late_reports: Int = 0, corrections: Int = 0 }

pub fn breakdown(season: Season, fished_until: Day) -> Breakdown {
  claim result.on_the_day == on_the_books(season.landings, fished_until, none)
  claim result.late_reports == season.landings.sum(it => {
    if it.fished <= fished_until < it.report.received { it.report.tonnes } else { 0 }
  })

  claim result.on_the_day + result.late_reports + result.corrections
    == caught(season.landings, fished_until)

  var parts = Breakdown {}
  for landing in season.landings {
    if fished_until < landing.fished { continue }
    if fished_until < landing.report.received {
      parts.late_reports += landing.report.tonnes
      parts.corrections += landing.tonnes() - landing.report.tonnes
    } else {
      parts.on_the_day += landing.tonnes_on(fished_until)
      parts.corrections += landing.tonnes() - landing.tonnes_on(fished_until)
    }
  }

  parts
}
