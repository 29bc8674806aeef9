// Learns how long a fleet's reports take, from the reports that have arrived.
import ./archive { Archive }
import ./fleet { Fleet }
import ./landing { Landing }
import ./running { Changes }
import ./season { Season }

// Habits change, so only this season and the two before it are learned from.
const years_remembered = 3

// A report that took `delay` days, for a landing that was fished `age` days ago.
pub data Observation { delay: Int, age: Int } where 0 <= delay <= age

// `shares[n]` is the share of reports that arrive within n days. The last is always 1.
pub type Delays { shares: List<F64> }

// The plain average of the delays seen so far would be too short, since the slow reports of recent
// weeks haven't arrived to be counted. So this works down from the longest delay, and judges each
// only among landings that are old enough to have shown it. That's Lynden-Bell's estimator.
pub fn Delays.new(observations: [Observation]) -> Delays {
  shortest = observations.map(it => it.delay).min() else 0
  longest = observations.map(it => it.delay).max() else 0
  var took = List.filled(longest + 1, 0), could_show = Changes(longest + 1)
  for observation in observations {
    took[observation.delay] += 1
    could_show.add(observation.delay, 1)
    could_show.add(observation.age + 1, -1)
  }

  compared = could_show.totals()
  var shares = List.filled(longest + 1, 1.0)
  for days in reverse 1..longest + 1 {
    // Early in the record, the only landings that are old enough may all have been this slow. They
    // mustn't rule out the shorter delays of younger ones, so one quicker report is assumed.
    quicker = max(compared[days] - took[days], if days > shortest { 1 } else { 0 })
    shares[days - 1] = shares[days] * (F64(quicker) / F64(max(quicker + took[days], 1)))
  }

  Delays { shares }
}

pub fn Delays.share_within(self, days: Size) -> F64 { @shares[min(days, @shares.size - 1)] }

// The number of days within which half of the reports arrive. A share is a long product, so one
// that's exactly a half can come out a hair under.
pub fn Delays.median(self) -> Int { @shares.partition_point(share => share < 0.5 - 1e-9) }

// Returns none if the fleet hasn't been heard from.
pub fn learn(archive: Archive, fleet: Fleet, year: Int) -> Delays? {
  claim (result is none) == archive.seasons.all(season => {
    not (year - 2 <= season.terms.year <= year) or season.landings.all(it => it.fleet != fleet)
  })

  claim if result is some(delays) { identical(delays, Delays(observe(archive, fleet, year))) }

  observations = observe(archive, fleet, year)
  if observations.is_empty() { none } else { Delays(observations) }
}

// The days on which a fleet's landings were fished and first reported.
spec fn dates(landings: [Landing], fleet: Fleet) -> [(Int, Int)] {
  landings.filter(it => it.fleet == fleet).map(it => (it.fished, it.report.received))
}

spec fn recent_dates(seasons: [Season], fleet: Fleet, year: Int) -> [(Int, Int)] {
  seasons.filter(it => year - 2 <= it.terms.year <= year).flat_map(it => dates(it.landings, fleet))
}

// The same days, worked back from observations that were made on `today`.
spec fn implied_dates(observations: [Observation], today: Int) -> [(Int, Int)] {
  observations.map(it => (today - it.age, today - it.age + it.delay))
}

// One observation for each of the fleet's reports, which is as old as its landing really is. Any
// older, and `Delays` would stop allowing for the slow reports that can't have arrived yet.
fn observe(archive: Archive, fleet: Fleet, year: Int) -> List<Observation> {
  claim implied_dates(result, archive.today) == recent_dates(archive.seasons, fleet, year)

  var observations = List<Observation>()
  for seasons_done, season in archive.seasons {
    spec earlier = recent_dates(archive.seasons[..seasons_done], fleet, year)

    invariant implied_dates(observations, archive.today) == earlier

    if not (year - years_remembered < season.terms.year <= year) { continue }
    for at, landing in season.landings {
      invariant implied_dates(observations, archive.today)
        == earlier + dates(season.landings[..at], fleet)

      if landing.fleet != fleet { continue }
      observations.push(Observation { delay: landing.delay(), age: archive.today - landing.fished })
    }
  }

  observations
}
