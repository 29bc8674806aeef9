// A season's running catch, reported and estimated, for each fleet and for all of them together.
// The season's chart and its table of fleets are both read from this.
import ./archive { Archive }
import ./estimate { running_unreported }
import ./fleet { Fleet }
import ./running { add_up }
import ./season { Season, caught, caught_by, fleets_add_up }

// Each list has the total so far for each day of the season, counted from 0.
pub data Curve { reported: List<Int>, unreported: List<Int> }

pub fn Curve.likely(self, day: Int) -> Int { @reported[day] + @unreported[day] }

// `fleets` is in the order of `Fleet.all`.
pub data Curves { fleets: List<Curve>, overall: Curve }

pub fn curves(archive: Archive, season: Season) -> Curves {
  require archive.today == season.known_on

  spec days = season.terms.days()
  claim result.fleets.size == Fleet.all.size
  claim every at, fleet in Fleet.all {
    every day in 0..days {
      result.fleets[at].reported[day] == caught_by(fleet, season.landings, season.terms.opens + day)
    }
  }

  claim every at, fleet in Fleet.all {
    result.fleets[at].unreported == running_unreported(archive, season, fleet)
  }

  claim every day in 0..days {
    result.overall.reported[day] == caught(season.landings, season.terms.opens + day)
  }

  // The fleets add up exactly to the overall catch, and so do their estimates.
  claim every day in 0..days {
    result.overall.reported[day] == result.fleets.sum(it => it.reported[day])
      and result.overall.unreported[day] == result.fleets.sum(it => it.unreported[day])
  }

  fleets = Fleet.all.map(fleet => Curve {
    reported: season.running_catch(fleet),
    unreported: running_unreported(archive, season, fleet),
  })

  prove every day in 0..days {
    fleets.sum(it => it.reported[day]) == caught(season.landings, season.terms.opens + day)
  } by {
    fleets_add_up(season.landings, season.terms.opens + day)
  }

  overall = Curve {
    reported: add_up(fleets.map(it => it.reported), season.terms.days()),
    unreported: add_up(fleets.map(it => it.unreported), season.terms.days()),
  }

  Curves { fleets, overall }
}
