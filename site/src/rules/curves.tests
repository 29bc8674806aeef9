import ./samples { small_season }

test "each fleet has its own curve, and they add up to the overall one" {
  var archive = Archive(116)
  archive.add(small_season().as_of(116))
  found = curves(archive, archive.seasons[0])
  expect found.fleets.map(it => it.reported[8]) == [50, 0, 35, 0, 50]
  expect found.overall.reported[8] == 135 and found.overall.reported[19] == 156
  expect found.overall.unreported[19] > 0
  expect found.overall.likely(19) == found.fleets.sum(it => it.likely(19))
}
