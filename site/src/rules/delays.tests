import ./calendar { day_of }
import ./invent { invent }
import ./samples { archive_of, landed }
import ./season { Terms }

// Each day for 30 days, 50 landings are reported after 2 days, and 50 more after 20.
fn seen_after_a_month() -> List<Observation> {
  var seen = List<Observation>()
  for age in 0..30 {
    for delay in [2, 20] {
      if delay <= age { seen.grow_by(50, Observation { delay, age }) }
    }
  }

  seen
}

test "slow reports that haven't had time to arrive don't make a fleet look quick" {
  seen = seen_after_a_month()
  expect 100 * seen.count(it => it.delay == 2) / seen.size == 73

  delays = Delays(seen)
  expect [1, 2, 19, 20, 500].map(days => delays.share_within(days).to_fixed(2))
    == ["0.00", "0.50", "0.50", "1.00", "1.00"]
}

test "shares never fall, and aren't zero for a delay that has been seen" (pairs: List<(u8, u8)>) {
  delays = Delays(pairs.map(it => Observation { delay: it.0, age: Int(it.0) + it.1 }))
  for days in 0..255 {
    expect 0.0 <= delays.share_within(days) <= delays.share_within(days + 1)
  }

  expect pairs.all(it => delays.share_within(it.0) > 0.0)
  expect delays.share_within(255) == 1.0
}

test "rounding doesn't lift a share above the next one" {
  pairs = [(0, 2), (3, 3), (2, 2), (0, 3), (0, 3), (2, 3), (3, 3)]
  delays = Delays(pairs.map(it => Observation { delay: it.0, age: it.1 }))
  expect delays.share_within(0) == delays.share_within(1)
}

test "the median is the delay that half of the reports meet" {
  expect Delays([1, 2, 9, 30, 40].map(delay => Observation { delay, age: 99 })).median() == 9
}

test "exactly half of the reports are enough for the median, however the shares round" {
  for half in 1..=40 {
    delays = Delays(List.filled_by(2 * half, delay => Observation { delay, age: 99 }))
    expect delays.median() == half - 1
  }
}

test "with every report in, the median is the middle delay" (first: u8, others: List<u8>) {
  sorted = ([first] + others).sorted()
  expect Delays(sorted.map(delay => Observation { delay, age: 255 })).median()
    == sorted[(sorted.size - 1) / 2]
}

test "nothing is known of a fleet's delays until one of its reports arrives" {
  archive = invent(1).as_of(day_of(2006, 1, 25))
  expect learn(archive, :meridian, 2006) is none
  expect learn(archive, :skerry, 2006) is not none
}

test "a season's delays are learned from it and the two before it" {
  var archive = Archive(1000)
  for year in 1..=5 {
    var season = Season(Terms { year, opens: 100 * year, ends: 100 * year + 99, quota: 9 }, 1000)
    season.add(landed(:norvik, 100 * year, [(101 * year, 1)]))
    archive.add(season)
  }

  delays = learn(archive, :norvik, 4) else panic("nothing was learned")
  expect [1, 2, 3, 4].map(days => delays.share_within(days).to_fixed(2))
    == ["0.00", "0.33", "0.67", "1.00"]
}

test "an archive's recent landings are known to be too young to have shown a slow report" {
  var season = Season(Terms { year: 1970, opens: 0, ends: 99, quota: 9999 }, 200)
  for day in 0..30 {
    season.add(landed(:norvik, day, [(day + 2, 1)]))
    season.add(landed(:norvik, day, [(day + 20, 1)]))
    season.add(landed(:skerry, day, [(day, 1)]))
  }

  archive = archive_of(season.as_of(29))
  expect observe(archive, :norvik, 1970).size == 28 + 10

  delays = learn(archive, :norvik, 1970) else panic("nothing was learned")
  expect [1, 2, 19, 20].map(days => delays.share_within(days).to_fixed(2))
    == ["0.00", "0.50", "0.50", "1.00"]
}
