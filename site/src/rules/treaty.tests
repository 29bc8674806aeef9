import ./samples { small_season }

test "a season counts once its fishing has stopped" {
  var archive = Archive(200)
  archive.add(small_season())
  archive.add(small_season())
  expect bargain(archive.as_of(109), 2) == Bargain {}
  expect bargain(archive.as_of(110), none) == Bargain { seasons: 2, overshoot: 20, reports: 8 }
  expect bargain(archive, 2) == Bargain { seasons: 2, overshoot: 60, reports: 12, hurried: 6 }
  expect bargain(archive, 3).hurried == 4
}
