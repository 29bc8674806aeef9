import ../model { counted }
import ./samples {
  Few, Sample, ShortDraft, in_full_within, landed, season_of, small_season, within,
}

test "the tally follows the day of each report, and not the day of fishing" {
  expect tally(small_season(), none)[..13] == [0, 30, 30, 30, 30, 30, 70, 90, 85, 85, 110, 110, 106]
  expect tally(small_season(), within(2))[..7] == [0, 30, 30, 80, 80, 120, 120]
}

test "each day's tally is the whole catch as it was known that day" (samples: List<Sample>) {
  season = season_of(samples)
  for day, total in tally(season, none) {
    expect total == season.as_of(100 + day).catch_through(119)
  }
}

test "each fleet's reports are brought forward to its own deadline, or not at all" {
  stricter = within(60).with_clause(:meridian, :own(1))
  expect tally(small_season(), stricter)[..7] == [0, 30, 80, 80, 80, 80, 120]
  looser = within(0).with_clause(:meridian, :own(4))
  expect tally(small_season(), looser)[..7] == [30, 30, 30, 70, 70, 120, 120]
}

test "a deadline that covers corrections books the newest figure once, from that day on" {
  var season = Season(Terms { year: 1970, opens: 0, ends: 7, quota: 100 }, 50)
  season.add(landed(:calder, 1, [(2, 10), (4, 30), (6, 20), (40, 25)]))
  expect tally(season, in_full_within(0)) == [0, 25, 25, 25, 25, 25, 25, 25]
  expect tally(season, in_full_within(4)) == [0, 0, 10, 10, 30, 25, 25, 25]
  expect tally(season.as_of(39), in_full_within(2)) == [0, 0, 10, 20, 20, 20, 20, 20]
  expect tally(season, in_full_within(0).with_clause(:calder, :exempt))
    == [0, 0, 10, 10, 30, 30, 20, 20]
}

test "each day's tally under a draft is the slow model's" (
  samples: List<Sample>,
  short: ShortDraft,
  covers: Bool,
  wait: Few,
) {
  (season, known) = (season_of(samples), 105 + 3 * wait)
  for day, total in tally(season.as_of(known), short.draft(covers: covers))[..min(20, known - 99)] {
    expect total == counted(season, 100 + day, known, draft: short.plain(covers: covers))
  }
}
