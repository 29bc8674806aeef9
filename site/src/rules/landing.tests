// It's fished on day 10, reported as 80 t on day 14, and corrected to 95 t and then to 70 t.
fn twice_corrected() -> Landing {
  var landing = Landing(:calder, 10, Figure { received: 14, tonnes: 80 })
  landing.correct(Figure { received: 30, tonnes: 95 })
  landing.correct(Figure { received: 50, tonnes: 70 })
  landing
}

test "a figure counts from the day that it arrives until the day that it's replaced" {
  landing = twice_corrected()
  weights = [13, 14, 29, 30, 49, 50, 999].map(day => landing.tonnes_on(day))
  expect weights == [0, 80, 80, 95, 95, 70, 70]
  expect landing.tonnes() == 70 and landing.delay() == 4
}

test "looking back leaves no trace of a later correction" {
  expect twice_corrected().as_of(13) is none
  expect twice_corrected().as_of(29) == Landing(:calder, 10, Figure { received: 14, tonnes: 80 })
  expect twice_corrected().as_of(30)?.corrections == [Figure { received: 30, tonnes: 95 }]
  expect twice_corrected().as_of(50) == twice_corrected()
}
