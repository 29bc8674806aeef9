import ../histories { day }
import ./invent { invent }
import ./samples { archive_of, landed }

test "reports stop being out, and a season stops being incomplete and provisional, on three dates" {
  history = invent(1)
  for (known, expected) in [
    ("2023-10-01", (true, true, true)),
    ("2024-03-01", (false, true, true)),
    ("2024-12-29", (false, true, true)),
    ("2024-12-30", (false, false, true)),
    ("2024-12-31", (false, false, false)),
  ] {
    archive = history.as_of(day(known))
    season = archive.season(2023) else panic("there is no such season")
    expect (has_reports_out(archive, season), may_be_incomplete(season), is_provisional(season))
      == expected
  }
}

// A fleet lands 10 t on each of the days 0 to 29, far short of the quota, and reports 5 days later.
fn poor_season_on(known: Day) -> Archive {
  var season = Season(Terms { year: 1970, opens: 0, ends: 29, quota: 1000 }, 99)
  for fished in 0..30 { season.add(landed(:calder, fished, [(fished + 5, 10)])) }
  archive_of(season.as_of(known))
}

test "it's too soon to say that there's no closure while fishing goes on, or reports are out" {
  for (known, expected) in [
    (0, Verdict.too_soon),
    (28, :too_soon),
    (33, :too_soon),
    (34, :no_closure),
  ] {
    archive = poor_season_on(known)
    expect verdict(archive, archive.seasons[0], none) == expected
    expect verdict(archive, archive.seasons[0], 0) == :closes(0)
  }
}

test "a season is unsettled from when the treaty counts it until its reports are in" {
  expect [28, 29, 33, 34].map(known => unsettled_years(poor_season_on(known)))
    == [[], [1970], [1970], []]
}
