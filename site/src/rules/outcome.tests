import ./samples { small_season, within }

test "the overshoot grows as late reports arrive" {
  expect outcome(small_season().as_of(109), none)
    == Outcome { closed: none, tonnes: 85, overshoot: 0 }
  expect outcome(small_season().as_of(110), none).overshoot == 10
  expect outcome(small_season(), none) == Outcome { closed: 110, tonnes: 181, overshoot: 81 }
}

test "under a deadline, what was fished after the earlier closure stays in the sea" {
  expect outcome(small_season(), within(2)) == Outcome { closed: 105, tonnes: 130, overshoot: 30 }
}

test "a catch is split into what was seen in time, late reports and corrections" {
  expect breakdown(small_season(), 110)
    == Breakdown { on_the_day: 110, late_reports: 60, corrections: 11 }
}

test "what was fished after the last day is in no part of the split" {
  expect breakdown(small_season(), 106)
    == Breakdown { on_the_day: 70, late_reports: 50, corrections: 10 }
}
