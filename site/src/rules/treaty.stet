// What a draft would have meant over all the seasons whose fishing had stopped.
import ./archive { Archive }
import ./closure { closes_on, closing_day }
import ./draft { Draft }
import ./landing { Landing }
import ./outcome { outcome }
import ./season { Season }

// Fishing goes on until the season's last day, unless the tally reaches the quota first.
pub spec fn is_open(season: Season) -> Bool {
  season.known_on < season.terms.ends and closes_on(season, none, none)
}

pub fn has_stopped(season: Season) -> Bool {
  claim result == not is_open(season)

  season.terms.ends <= season.known_on or closing_day(season, none) is not none
}

// Whether a first report missed its own fleet's deadline.
pub fn is_late(landing: Landing, draft: Draft?) -> Bool {
  draft?.deadline(landing.fleet) is some(days) and days < landing.delay()
}

// The two sides of the bargain: the overshoot that remains, and how many reports it hurries.
pub data Bargain { seasons: Int = 0, overshoot: Int = 0, reports: Int = 0, hurried: Int = 0 }

pub fn bargain(archive: Archive, draft: Draft?) -> Bargain {
  // Every season that's over counts, whether or not it reached its quota.
  spec over = archive.seasons.filter(it => not is_open(it))
  claim result.seasons == over.size
  claim result.overshoot == over.sum(it => outcome(it, draft).overshoot)
  claim result.reports == over.sum(it => it.landings.size)
  claim result.hurried == over.sum(
    season => season.landings.count(
      it => draft?.deadline(it.fleet) is some(days) and it.fished + days < it.report.received
    )
  )

  var total = Bargain {}
  for season in archive.seasons {
    if not has_stopped(season) { continue }
    total.seasons += 1
    total.overshoot += outcome(season, draft).overshoot
    total.reports += season.landings.size
    total.hurried += season.landings.count(it => is_late(it, draft))
  }

  total
}
