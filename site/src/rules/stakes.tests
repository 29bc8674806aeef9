import ../model { fleet_figures }
import ./closure { has_stopped }
import ./samples { Known, Sample, ShortDraft, archive_of, history_of, landed, small_season, within }
import ./season { Terms }
import ./treaty { bargain }

test "each fleet has what it hid, what it's hurried over and what it gives up" {
  // It closed on day 110, and would have on day 105. Calder's last figure was corrected downward.
  found = stakes(archive_of(small_season()), within(2))
  expect found.fleets == [
    Stake { reports: 2, gives_up: 20 },
    Stake {},
    Stake { unseen: -4, reports: 2, hurried: 1, gives_up: 21 },
    Stake {},
    Stake { unseen: 75, reports: 2, hurried: 2, gives_up: 10 },
  ]
  expect found.overall == Stake { unseen: 71, reports: 6, hurried: 3, gives_up: 51 }
}

test "a season isn't counted before it closes, and then only by the reports that had come" {
  archive = archive_of(small_season())
  expect stakes(archive.as_of(109), within(0)).overall == Stake {}
  expect stakes(archive.as_of(110), within(0)).overall
    == Stake { reports: 4, hurried: 3, gives_up: 0 }
}

test "a season that never closed is measured on its last day" {
  var season = Season(Terms { year: 1970, opens: 0, ends: 9, quota: 100 }, 50)
  season.add(landed(:skerry, 1, [(9, 60), (10, 62)]))
  season.add(landed(:meridian, 2, [(20, 45)]))
  season.add(landed(:meridian, 9, [(20, 30)]))
  found = stakes(archive_of(season), within(3))
  expect found.fleets.map(it => it.unseen) == [2, 0, 0, 0, 75]
  expect found.fleets.map(it => it.gives_up) == [0, 0, 0, 0, 30]
}

test "what stays in the sea can be more than the overshoot that's saved" {
  var season = Season(Terms { year: 1970, opens: 0, ends: 9, quota: 100 }, 50)
  season.add(landed(:meridian, 1, [(8, 100), (20, 70)]))
  season.add(landed(:skerry, 5, [(5, 40)]))
  archive = archive_of(season)
  expect stakes(archive, within(0)).overall.gives_up == 40
  expect bargain(archive, none).overshoot - bargain(archive, within(0)).overshoot == 10
}

test "exempting a fleet is measured against the rest of the draft, and costs nothing twice" {
  archive = archive_of(small_season())
  expect costs_of_exempting(archive, within(2)) == [0, 0, 0, 0, 51]
  expect costs_of_exempting(archive, within(2).with_clause(:meridian, :exempt)) == [0, 0, 0, 0, 0]
}

test "the fleets' figures add up to the treaty's" (
  samples: [List<Sample>; 4],
  known: Known,
  short: ShortDraft,
  covers: Bool,
) {
  (archive, draft) = (history_of(samples).as_of(known), short.draft(covers: covers))
  (overall, whole) = (stakes(archive, draft).overall, bargain(archive, draft))
  expect (overall.reports, overall.hurried) == (whole.reports, whole.hurried)
  expect overall.gives_up == archive.seasons
    .filter(it => has_stopped(it))
    .sum(it => outcome(it, none).tonnes - outcome(it, draft).tonnes)
}

test "each fleet's figures are the slow model's" (
  samples: [List<Sample>; 4],
  known: Known,
  short: ShortDraft,
  covers: Bool,
) {
  history = history_of(samples)
  (archive, draft) = (history.as_of(known), short.draft(covers: covers))
  (found, costs) = (stakes(archive, draft).fleets, costs_of_exempting(archive, draft))
  for at, fleet in Fleet.all {
    expect [found[at].unseen, found[at].hurried, found[at].gives_up, costs[at]]
      == fleet_figures(history.seasons, known, fleet, short.plain(covers: covers))
  }
}
