import ../model { closure }
import ./samples {
  Few, Sample, ShortDraft, in_full_within, landed, season_of, small_season, within,
}
import ./season { Terms }

test "a deadline closes the fishery sooner, once it's short enough to matter" {
  expect closing_day(small_season(), none) == 110
  closures = [0, 2, 5, 6, 8, 9, 60].map(days => closing_day(small_season(), within(days)) else 0)
  expect closures == [103, 105, 106, 107, 109, 110, 110]
}

test "an exempt fleet's reports don't help to close it sooner" {
  expect closing_day(small_season(), within(0).with_clause(:meridian, :exempt)) == 109
}

test "a closure isn't known before it happens" {
  expect closing_day(small_season().as_of(109), none) is none
  expect closing_day(small_season().as_of(110), none) == 110
}

test "reaching the quota exactly closes it, and a later correction doesn't reopen it" {
  var season = Season(Terms { year: 1970, opens: 0, ends: 9, quota: 100 }, 9)
  expect closing_day(season, none) is none
  season.add(landed(:skerry, 1, [(2, 100), (3, 60)]))
  expect closing_day(season, none) == 2
}

test "later reports never move a replayed closure back" (
  samples: List<Sample>,
  a: Few,
  short: ShortDraft,
) {
  season = season_of(samples)
  if closing_day(season.as_of(105 + a), short.draft()) is some(early) {
    expect early <= 105 + a
    expect (closing_day(season, short.draft()) else 999) <= early
  }
}

test "owning up to a lower weight doesn't keep open a season that really closed" {
  var season = Season(Terms { year: 1970, opens: 0, ends: 9, quota: 25 }, 9)
  season.add(landed(:norvik, 0, [(0, 12)]))
  season.add(landed(:calder, 0, [(0, 13), (1, 0)]))
  expect tally(season, in_full_within(0))[0] == 12
  expect closing_day(season, none) == 0 and closing_day(season, in_full_within(0)) == 0
}

test "a season closes when a looser deadline would close it, even one that's between the extremes" {
  var season = Season(Terms { year: 1970, opens: 0, ends: 9, quota: 100 }, 50)
  season.add(landed(:norvik, 1, [(20, 50)]))
  season.add(landed(:norvik, 4, [(5, 50), (30, 40)]))
  season.add(landed(:skerry, 8, [(8, 60)]))

  // With 2 to 4 days, day 5 has the first landing, and the second before it's written down.
  closures = [0, 1, 2, 4, 5].map(days => closing_day(season, in_full_within(days)) else 0)
  expect closures == [5, 5, 5, 5, 6]
  expect tally(season, in_full_within(1))[5] == 90
}

test "a lower weight does delay a closure that no looser draft would bring sooner" {
  var season = Season(Terms { year: 1970, opens: 0, ends: 9, quota: 100 }, 50)
  season.add(landed(:norvik, 1, [(20, 100), (30, 90)]))
  season.add(landed(:skerry, 6, [(6, 10)]))
  expect closing_day(season, within(0)) == 1 and closing_day(season, in_full_within(0)) == 6
}

test "a closure under a draft that covers corrections is the slow model's" (
  samples: List<Sample>,
  short: ShortDraft,
  wait: Few,
) {
  (season, known) = (season_of(samples), 105 + 3 * wait)
  expect closing_day(season.as_of(known), short.draft(covers: true))
    == closure(season, known, draft: short.plain(covers: true))
}
