import ./samples { archive_of, landed, small_season }
import ./season { Terms }

test "each fleet has its own curve, and they add up to the overall one" {
  archive = archive_of(small_season().as_of(116))
  found = curves(archive, archive.seasons[0])
  expect found.fleets.map(it => it.reported[8]) == [50, 0, 35, 0, 50]
  expect found.overall.reported[8] == 135 and found.overall.reported[19] == 156
  expect found.overall.unreported[19] > 0
  expect found.overall.likely(19) == found.fleets.sum(it => it.likely(19))
}

test "each fleet is missing its own daily catch, for as many days as its own reports take" {
  // Each is a fleet, the tonnes that it lands every day, and the days that its reports take.
  habits = [
    (Fleet.skerry, 1, 2),
    (:norvik, 2, 3),
    (:calder, 3, 5),
    (:tessaly, 4, 7),
    (:meridian, 5, 11),
  ]
  var season = Season(Terms { year: 1970, opens: 0, ends: 99, quota: 9999 }, 200)
  for day in 0..100 {
    for (fleet, tonnes, delay) in habits { season.add(landed(fleet, day, [(day + delay, tonnes)])) }
  }

  archive = archive_of(season.as_of(50))
  found = curves(archive, archive.seasons[0])
  expect found.fleets.map(it => it.unreported[50]) == [2, 6, 15, 28, 55]
  expect found.fleets.map(it => it.likely(50)) == [51, 102, 153, 204, 255]
}
