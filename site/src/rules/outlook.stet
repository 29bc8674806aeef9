// What can still change about a season. Three questions sound alike, but end on different dates:
// - `has_reports_out` goes by the estimate, and is behind "Reports are still out" and "Too soon".
//   It ends within four months of the last fishing. It can be wrong, and knows of no corrections.
// - `may_be_incomplete` only saves work, and nothing on the page speaks of it. It ends 365 days
//   after the season's last day, which is 30 December in a leap year.
// - `is_provisional` goes by the calendar, and is the only one that promises anything, in rule 8.
//   It ends on 31 December of the next year.
import ./archive { Archive }
import ./calendar { Day, day_of }
import ./closure { has_stopped, is_open }
import ./estimate { running_unreported }
import ./fleet { Fleet }
import ./season { Season, Terms }
import ./treaty { counted_seasons }

// Whether any of a season's first reports are thought to be still on their way.
pub fn has_reports_out(archive: Archive, season: Season) -> Bool {
  may_be_incomplete(season)
    and Fleet.all.any(fleet => running_unreported(archive, season, fleet).any(total => total > 0))
}

// No report takes a year, and estimating every old season would halve the frame rate.
pub fn may_be_incomplete(season: Season) -> Bool { season.known_on - season.terms.ends < 365 }

// The first day on which a season is no longer provisional.
pub fn final_day(terms: Terms) -> Day { day_of(terms.year + 1, 12, 31) }

pub fn is_provisional(season: Season) -> Bool { season.known_on < final_day(season.terms) }

// The seasons that have reports out, among those that the treaty counts.
pub fn unsettled_years(archive: Archive) -> List<Int> {
  counted_seasons(archive).filter(it => has_reports_out(archive, it)).map(it => it.terms.year)
}

// The provisional seasons among those that the treaty counts.
pub fn provisional_years(archive: Archive) -> List<Int> {
  claim result
    == archive.seasons
      .filter(it => not is_open(it))
      .filter(it => archive.today < day_of(it.terms.year + 1, 12, 31))
      .map(it => it.terms.year)

  var years = List<Int>()
  for season in counted_seasons(archive) {
    if is_provisional(season) { years.push(season.terms.year) }
  }

  years
}

// Whether a replay closes the season, as far as can be told on the date known.
pub type Verdict = closes(Day) | too_soon | no_closure

// `closed` is the replay's closing day. Without one, more fishing or a late report could still
// bring one about.
pub fn verdict(archive: Archive, season: Season, closed: Day?) -> Verdict {
  if closed is some(day) { return :closes(day) }
  if not has_stopped(season) or has_reports_out(archive, season) { :too_soon } else { :no_closure }
}
