test "a fleet follows the general deadline, has its own, or has none" {
  draft = Draft { general: 7 }.with_clause(:norvik, :own(30)).with_clause(:meridian, :exempt)
  expect Fleet.all.map(fleet => draft.deadline(fleet)) == [7, 30, 7, 7, none]
  expect Fleet.all.map(fleet => draft.with_general(60).deadline(fleet)) == [60, 30, 60, 60, none]
}

test "a fleet's own deadline stays put, even if it began as the same as the general one" {
  expect Draft { general: 7 }.with_clause(:calder, :own(7)).with_general(3).deadline(:calder) == 7
}
