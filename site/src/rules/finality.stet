// When a season's figures become final. Nobody can know that the last report is in, so this goes by
// the calendar alone.
import ./archive { Archive }
import ./calendar { Day, day_of }
import ./season { Season, Terms }
import ./treaty { has_stopped, is_open }

// The first day on which a season is no longer provisional.
pub fn final_day(terms: Terms) -> Day { day_of(terms.year + 1, 12, 31) }

pub fn is_provisional(season: Season) -> Bool { season.known_on < final_day(season.terms) }

// The provisional seasons among those that the treaty counts.
pub fn provisional_years(archive: Archive) -> List<Int> {
  claim result == archive.seasons
    .filter(it => not is_open(it) and archive.today < day_of(it.terms.year + 1, 12, 31))
    .map(it => it.terms.year)

  archive.seasons.filter(it => is_provisional(it) and has_stopped(it)).map(it => it.terms.year)
}
