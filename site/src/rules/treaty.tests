import ./samples { archive_of, landed, small_season, within }
import ./season { Terms }

test "a season counts once its fishing has stopped" {
  var archive = archive_of(small_season())
  archive.add(small_season())
  expect bargain(archive.as_of(109), within(2)) == Bargain {}
  expect bargain(archive.as_of(110), none) == Bargain { seasons: 2, overshoot: 20, reports: 8 }
  expect bargain(archive, within(2))
    == Bargain { seasons: 2, overshoot: 60, reports: 12, hurried: 6 }
  expect bargain(archive, within(3)).hurried == 4
}

test "a season that never closes counts from its last day, and late reports can still overshoot" {
  var season = Season(Terms { year: 1970, opens: 0, ends: 9, quota: 100 }, 50)
  season.add(landed(:skerry, 1, [(1, 60)]))
  season.add(landed(:meridian, 2, [(20, 45)]))
  season.add(landed(:meridian, 8, [(20, 30)]))
  archive = archive_of(season)
  expect bargain(archive.as_of(8), none) == Bargain {}
  expect bargain(archive.as_of(9), none) == Bargain { seasons: 1, reports: 1 }
  expect bargain(archive, none) == Bargain { seasons: 1, overshoot: 35, reports: 3 }
  expect bargain(archive, within(3)) == Bargain { seasons: 1, overshoot: 5, reports: 3, hurried: 2 }
}

test "a report is hurried only if it missed its own fleet's deadline" {
  archive = archive_of(small_season())
  draft = within(0).with_clause(:meridian, :own(14)).with_clause(:calder, :exempt)
  expect bargain(archive, draft) == Bargain { seasons: 1, overshoot: 81, reports: 6, hurried: 2 }
}
