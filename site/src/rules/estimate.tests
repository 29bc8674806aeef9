import ../histories { Linkable }
import ../model
import ./closure { closing_day }
import ./invent { invent }
import ./samples { Few, Known, Sample, archive_of, history_of, landed, season_of }
import ./season { Terms }

// A fleet lands 10 t on each of the first 80 days, and reports each landing 20 days later.
fn steady_archive() -> Archive {
  var season = Season(Terms { year: 1970, opens: 0, ends: 99, quota: 600 }, 500)
  for day in 0..80 { season.add(landed(:calder, day, [(day + 20, 10)])) }
  archive_of(season)
}

fn estimate_on(day: Day) -> List<Int> {
  known = steady_archive().as_of(day)
  running_unreported(known, known.seasons[0], :calder)
}

test "a steady fleet is missing its last twenty days" {
  running = estimate_on(70)
  expect running[50] == 0 and running[51] == 10
  expect running[70] == 200 and running[99] == 200
}

test "nothing is thought to be fished after the closure, and the estimate then runs out" {
  expect closing_day(steady_archive().seasons[0], none) == 79
  expect estimate_on(89)[99] == 100
  expect estimate_on(99)[99] == 0
}

test "a first season's pace is made up to 15 days with an even share of the quota" {
  // Only the first day is in, and it has faded to 0.82 days at 10 t. The other 14.18 days are at
  // 1.2 t, which is a fifth of the quota over 100 days. That's 1.68 t a day, and 20 days are out.
  expect estimate_on(20)[99] == 34
}

test "a fleet that has never been heard from isn't guessed at" { expect estimate_on(19)[99] == 0 }

test "an estimate is never negative, and never falls" (samples: List<Sample>, wait: Few) {
  archive = archive_of(season_of(samples).as_of(100 + 2 * wait))
  for fleet in Fleet.all {
    running = running_unreported(archive, archive.seasons[0], fleet)
    expect running[0] >= 0 and running == running.sorted()
  }
}

// This has the benefit of hindsight, which the page never has.
test "on closing days, the estimate is near what did come in later" {
  history = invent(each(1, 2, 3))
  var estimated = 0, late = 0, error = 0
  for season in history.seasons[1..] {
    closed = last_fished(season)
    known = history.as_of(closed)
    current = known.seasons[known.seasons.size - 1]
    guess =
      Fleet.all.sum(fleet => running_unreported(known, current, fleet)[closed - season.terms.opens])
    truth =
      season.landings.sum(it => if it.report.received > closed { it.report.tonnes } else { 0 })
    estimated += guess
    late += truth
    error += (guess - truth).abs()
  }

  expect 90 * late < 100 * estimated < 110 * late
  expect 100 * error < 20 * late
}

// The first season has no other to learn from, so this is where the estimate is least sure.
test "on every day of a first season, the estimate misses by less than a fifth of the quota" (
  number: Linkable,
) {
  set_time_limit(120s)
  history = invent(number)
  season = history.seasons[0]
  for today in season.terms.opens..=season.terms.ends {
    known = history.as_of(today)
    guess = Fleet.all.sum(
      fleet => running_unreported(known, known.seasons[0], fleet)[today - season.terms.opens]
    )
    still_out = season.landings.filter(it => it.fished <= today < it.report.received)
    expect 5 * (guess - still_out.sum(it => it.report.tonnes)).abs() < season.terms.quota
  }
}

test "the estimate for a day doesn't change with what arrives after it" {
  var other = Season(Terms { year: 1970, opens: 0, ends: 99, quota: 600 }, 500)
  for day in 0..80 {
    other.add(
      if day <= 50 {
        landed(:calder, day, [(day + 20, 10), (71 + day, 900)])
      } else {
        landed(:calder, day, [(day + 300, 77)])
      }
    )
  }

  known = archive_of(other).as_of(70)
  expect running_unreported(known, known.seasons[0], :calder) == estimate_on(70)
}

test "the estimate agrees with a plain model" (samples: [List<Sample>; 4], known: Known, day: Few) {
  history = history_of(samples)
  archive = history.as_of(known)
  for season in archive.seasons {
    for fleet in Fleet.all {
      running = running_unreported(archive, season, fleet)
      for at in [Int(day), 19] {
        (year, fished) = (season.terms.year, season.terms.opens + at)
        exact = model.unreported(history.seasons, year, fished, known, fleet)
        expect model.rounds_to(exact, running[at])
      }
    }
  }
}
