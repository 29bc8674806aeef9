// Learns how long a fleet's reports take, from the reports that have arrived.
import ./archive { Archive }
import ./fleet { Fleet }
import ./running { Changes }

// Habits change, so only this season and the two before it are learned from.
const years_remembered = 3

// A report that took `delay` days, for a landing that was fished `age` days ago.
pub data Observation { delay: Int, age: Int } where 0 <= delay <= age

// `shares[n]` is the share of reports that arrive within n days. The last is always 1.
pub type Delays { shares: List<F64> }

// The plain average of the delays seen so far would be too short, since the slow reports of recent
// weeks haven't arrived to be counted. So this works down from the longest delay, and judges each
// only among landings that are old enough to have shown it. That's Lynden-Bell's estimator.
pub fn Delays.new(observations: [Observation]) -> Delays {
  shortest = observations.map(it => it.delay).min() else 0
  longest = observations.map(it => it.delay).max() else 0
  var took = List.filled(longest + 1, 0), could_show = Changes(longest + 1)
  for observation in observations {
    took[observation.delay] += 1
    could_show.add(observation.delay, 1)
    could_show.add(observation.age + 1, -1)
  }

  compared = could_show.totals()
  var shares = List.filled(longest + 1, 1.0)
  for days in reverse 1..longest + 1 {
    // Early in the record, the only landings that are old enough may all have been this slow. They
    // mustn't rule out the shorter delays of younger ones, so one quicker report is assumed.
    quicker = max(compared[days] - took[days], if days > shortest { 1 } else { 0 })
    shares[days - 1] = shares[days] * (F64(quicker) / F64(max(quicker + took[days], 1)))
  }

  Delays { shares }
}

pub fn Delays.share_within(self, days: Size) -> F64 { @shares[min(days, @shares.size - 1)] }

// The number of days within which half of the reports arrive.
pub fn Delays.median(self) -> Int { @shares.partition_point(share => share < 0.5) }

// Returns none if the fleet hasn't been heard from.
pub fn learn(archive: Archive, fleet: Fleet, year: Int) -> Delays? {
  var observations = List<Observation>()
  for season in archive.seasons {
    if not (year - years_remembered < season.terms.year <= year) { continue }
    for landing in season.landings {
      if landing.fleet != fleet { continue }
      observations.push(Observation { delay: landing.delay(), age: archive.today - landing.fished })
    }
  }

  if observations.is_empty() { none } else { Delays(observations) }
}
