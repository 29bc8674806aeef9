import ./samples { Sample, season_of, small_season }

test "the newest letters come first, and a correction names the figure that it replaces" {
  found = latest_letters(small_season().as_of(114), 108, 3)
  expect found.map(it => (it.figure.received, it.figure.tonnes, it.replaces))
    == [(108, 35, some(40)), (107, 20, none), (106, 40, none)]
}

test "the letters, less what they replace, add up to the catch" (samples: List<Sample>) {
  season = season_of(samples)
  expect latest_letters(season, 110, 1_000_000).sum(it => it.figure.tonnes - (it.replaces else 0))
    == season.catch_through(110)
}
