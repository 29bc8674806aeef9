// What a deadline would have meant over all the seasons whose fishing had stopped.
import ./archive { Archive }
import ./outcome { outcome }
import ./season { Season }
import ./tally { Deadline, closing_day }

pub fn has_stopped(season: Season) -> Bool {
  season.terms.ends <= season.known_on or closing_day(season, none) is not none
}

// The two sides of the bargain: the overshoot that remains, and how many reports it hurries.
pub data Bargain { seasons: Int = 0, overshoot: Int = 0, reports: Int = 0, hurried: Int = 0 }

pub fn bargain(archive: Archive, deadline: Deadline?) -> Bargain {
  var total = Bargain {}
  for season in archive.seasons {
    if not has_stopped(season) { continue }
    total.seasons += 1
    total.overshoot += outcome(season, deadline).overshoot
    total.reports += season.landings.size
    if deadline is some(days) {
      total.hurried += season.landings.count(it => it.delay() > days)
    }
  }

  total
}
