import ../histories { Linkable }
import ./outcome { outcome }

test "a seed always gives the same twenty seasons, and another seed gives others" {
  expect invent(1).seasons.map(season => season.terms.year) == List.filled_by(20, i => 2006 + i)
  expect invent(1) == invent(1) and invent(1) != invent(2)
}

test "every fleet fishes, and none fishes after the closure" {
  for season in invent(each(1, 2, 3)).seasons {
    closed = closing_day(season, none) else season.terms.ends
    expect season.landings.all(landing => landing.fished <= closed)
    expect Fleet.all.all(fleet => season.landings.any(landing => landing.fleet == fleet))
  }
}

test "corrections go both ways, and some are corrected again" {
  landings = invent(1).seasons[0].landings
  expect landings.any(it => it.tonnes() > it.report.tonnes)
  expect landings.any(it => it.tonnes() < it.report.tonnes)
  expect landings.any(it => it.corrections.size == 2)
}

test "most seasons overshoot, but not absurdly" {
  shares =
    invent(each(1, 2, 3)).seasons.map(it => 100 * outcome(it, none).overshoot / it.terms.quota)
  expect shares.count(share => share >= 5) >= 15 and shares.all(share => share < 50)
}

test "an earlier archive has only the seasons that had opened" {
  archive = invent(1)
  expect archive.as_of(day_of(2009, 12, 31)).season(2010) is none
  expect archive.as_of(day_of(2010, 1, 1)).season(2010)?.known_on == day_of(2010, 1, 1)
  expect archive.as_of(record_ends) == archive
}

// The delay chart stops at 120 days, and the strip stops estimating a season after a year.
test "in any history, no report takes 120 days and nothing is fished after a closure" (
  number: Linkable,
) {
  set_time_limit(120s)
  for season in invent(number).seasons {
    closed = closing_day(season, none) else season.terms.ends
    expect season.landings.all(it => it.delay() < 120 and it.fished <= closed)
  }
}
