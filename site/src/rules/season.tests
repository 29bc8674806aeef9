import ./samples { Few, Sample, season_of, small_season }

test "the catch is what had been reported, with corrections in place of what they correct" {
  catches = [100, 101, 106, 108, 115, 130].map(day => small_season().as_of(day).catch_through(119))
  expect catches == [0, 30, 70, 85, 156, 181]
}

test "a late report counts on the day that it was fished" {
  expect small_season().as_of(114).catch_through(101) == 30
  expect small_season().as_of(115).catch_through(101) == 80
  expect small_season().running_catch(:meridian)[..3] == [0, 65, 65]
}

test "the fleets' running catches add up to the overall catch" (samples: List<Sample>, wait: Few) {
  season = season_of(samples).as_of(105 + wait)
  for day in 0..20 {
    expect Fleet.all.sum(fleet => season.running_catch(fleet)[day])
      == season.catch_through(100 + day)
  }
}

test "looking back in two steps is the same as in one" (samples: List<Sample>, a: Few, b: Few) {
  season = season_of(samples)
  expect season.as_of(100 + a + b).as_of(100 + a) == season.as_of(100 + a)
}
