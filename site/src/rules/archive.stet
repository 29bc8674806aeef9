// Every season that had opened by some day, with the reports that had been received by then.
import ./calendar { Day }
import ./season { Season }

pub type Archive { pub readonly today: Day, pub readonly seasons: List<Season> = [] }
  // With Season's own claim, this means that an Archive holds nothing from after its `today`.
  claim every season in @seasons { season.terms.opens <= @today and season.known_on == @today }

pub fn Archive.new(today: Day) -> Archive { Archive { today } }

pub fn Archive.add(edit self, take season: Season) {
  require season.terms.opens <= @today and season.known_on == @today

  claim @today == old @today and @seasons == old @seasons + [season]

  @seasons.push(season)
}

// The archive as it stood on an earlier day.
pub fn Archive.as_of(self, day: Day) -> Archive {
  require day <= @today

  claim result.today == day
  claim result.seasons == @seasons.filter(it => it.terms.opens <= day).map(it => it.as_of(day))

  seasons = @seasons.filter(it => it.terms.opens <= day).map(it => it.as_of(day))
  Archive { today: day, seasons }
}

pub fn Archive.season(self, year: Int) -> read Season? {
  claim (result is none) == @seasons.all(it => it.terms.year != year)
  claim if result is some(season) { season.terms.year == year and @seasons.has(season) }

  @seasons.first_where(season => season.terms.year == year)
}
