// Seasons for the tests of the rules: one that's small enough to work out by hand, and any number
// that are generated.
import ../model { PlainDraft, all_within }
import ./archive { Archive }
import ./draft { Draft }
import ./fleet { Fleet }
import ./landing { Figure, Landing }
import ./season { Season, Terms }

pub fn landed(fleet: Fleet, fished: Int, figures: [(Int, Int)]) -> Landing {
  (received, tonnes) = figures[0]
  var landing = Landing(fleet, fished, Figure { received, tonnes })
  for figure in figures[1..] {
    landing.correct(Figure { received: figure.0, tonnes: figure.1 })
  }

  landing
}

// It runs from day 100 to day 119, with a quota of 100 t. Each pair is a day and a weight.
pub fn small_season() -> Season {
  var season = Season(Terms { year: 1970, opens: 100, ends: 119, quota: 100 }, 200)
  season.add(landed(:skerry, 100, [(101, 30)]))
  season.add(landed(:meridian, 101, [(115, 50), (130, 65)]))
  season.add(landed(:calder, 103, [(106, 40), (108, 35)]))
  season.add(landed(:skerry, 107, [(107, 20)]))
  season.add(landed(:calder, 109, [(110, 25), (112, 21)]))
  season.add(landed(:meridian, 110, [(125, 10)]))
  season
}

pub type Few = Int where 0 <= it <= 14
pub data Sample { fleet: Fleet, day: Few, delay: Few, tonnes: Few, corrections: List<(Few, Few)> }

// It runs from day 100 to day 119, with a quota of 25 t, so that days and totals often tie.
// Each later year's season follows straight on.
pub fn season_of(samples: [Sample], year: Int = 1970) -> Season {
  opens = 100 + 20 * (year - 1970)
  var season = Season(Terms { year, opens, ends: opens + 19, quota: 25 }, 1_000_000)
  for sample in samples {
    var figures: List<(Int, Int)> = [(opens + sample.day + sample.delay, sample.tonnes)]
    for correction in sample.corrections {
      figures.push((figures[figures.size - 1].0 + 1 + correction.0, correction.1))
    }

    season.add(landed(sample.fleet, opens + sample.day, figures))
  }

  season
}

// An archive of just one season.
pub fn archive_of(season: Season) -> Archive {
  var archive = Archive(season.known_on)
  archive.add(season)
  archive
}

// A draft with no exceptions.
pub fn within(days: Int) -> Draft { Draft { general: days } }

// The same, but it covers corrections.
pub fn in_full_within(days: Int) -> Draft { Draft { general: days, covers_corrections: true } }

// A draft whose deadlines are short enough to matter to those seasons.
pub type ShortClause = general | own(Few) | exempt
pub data ShortDraft { general: Few, clauses: [ShortClause; 5] }

pub fn ShortDraft.draft(self, covers: Bool = false) -> Draft {
  var draft = Draft { general: @general, covers_corrections: covers }
  for at, fleet in Fleet.all {
    match @clauses[at] {
      :general => {}
      :own(days) => draft = draft.with_clause(fleet, :own(days))
      :exempt => draft = draft.with_clause(fleet, :exempt)
    }
  }

  draft
}

// The same draft, as the slow model takes it.
pub fn ShortDraft.plain(self, covers: Bool = false) -> PlainDraft {
  var draft = all_within(@general)
  for at, fleet in Fleet.all {
    if @clauses[at] is :own(days) { draft = draft.giving(fleet, days) }
    if @clauses[at] is :exempt { draft = draft.exempting(fleet) }
  }

  if covers { draft.covering_corrections() } else { draft }
}

// Four seasons in a row, from 1970 to 1973, which is one more than delays are learned from.
pub fn history_of(samples: [List<Sample>; 4]) -> Archive {
  var archive = Archive(1_000_000)
  for at, some_samples in samples { archive.add(season_of(some_samples, year: 1970 + at)) }
  archive
}

// Any day from that history's opening until well after its end.
pub type Known = Int where 100 <= it <= 220
