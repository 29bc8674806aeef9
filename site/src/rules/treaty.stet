// Which seasons the treaty counts, and what a draft would have meant over them.
import ./archive { Archive }
import ./closure { has_stopped, is_open }
import ./draft { Draft }
import ./landing { Landing }
import ./outcome { outcome }
import ./season { Season }

// The treaty counts a season from its closing day, or from its last day if it never closed.
pub fn counted_seasons(archive: Archive) -> List<read Season> {
  claim result == archive.seasons.filter(it => not is_open(it))

  // They're borrowed, since `filter` would copy every landing each time that a cursor moves.
  var counted = List<read Season>()
  for season in archive.seasons {
    if has_stopped(season) { counted.push(season) }
  }

  counted
}

// Whether a first report missed its own fleet's deadline.
pub fn is_late(landing: Landing, draft: Draft?) -> Bool {
  draft?.deadline(landing.fleet) is some(days) and days < landing.delay()
}

fn count_late(season: Season, draft: Draft?) -> Int {
  claim result == season.landings.count(
    it => draft?.deadline(it.fleet) is some(days) and it.fished + days < it.report.received
  )

  season.landings.count(it => is_late(it, draft))
}

// The two sides of the bargain: the overshoot that remains, and how many reports it hurries.
pub data Bargain { seasons: Int = 0, overshoot: Int = 0, reports: Int = 0, hurried: Int = 0 }

pub fn bargain(archive: Archive, draft: Draft?) -> Bargain {
  // Every season that's over counts, whether or not it reached its quota.
  spec over = archive.seasons.filter(it => not is_open(it))
  claim result.seasons == over.size
  claim result.overshoot == over.sum(it => outcome(it, draft).overshoot)
  claim result.reports == over.sum(it => it.landings.size)
  claim result.hurried == over.sum(
    season => season.landings.count(
      it => draft?.deadline(it.fleet) is some(days) and it.fished + days < it.report.received
    )
  )

  var total = Bargain {}
  for season in counted_seasons(archive) {
    total.seasons += 1
    total.overshoot += outcome(season, draft).overshoot
    total.reports += season.landings.size
    total.hurried += count_late(season, draft)
  }

  total
}
