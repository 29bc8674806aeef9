import ./closure { closing_day }
import ./samples { Few, Sample, ShortDraft, season_of }

test "tightening one fleet's deadline, or ending its exemption, never closes a season later" (
  samples: List<Sample>,
  short: ShortDraft,
  fleet: Fleet,
  days: Few,
  slack: Few,
  wait: Few,
  covers: Bool,
) {
  season = season_of(samples).as_of(110 + 2 * wait)
  closures = [Clause.own(days), :own(days + slack), :exempt].map(
    clause => closing_day(season, short.draft(covers: covers).with_clause(fleet, clause)) else 999
  )
  expect closures == closures.sorted()
}
