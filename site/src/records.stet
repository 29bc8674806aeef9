// Where a whole history comes from, late reports and all. package.stet lets only the desk ask for
// one.
import ./rules/archive { Archive }
import ./rules/calendar { Day }
import ./rules/fleet { Fleet }
import ./rules/invent { invent, record_ends }
import ./rules/landing { Figure, Landing }
import ./rules/season { Season, Terms }

// A season as plain data, which is all that a test can hand to a page.
pub data Logbook { terms: Terms, entries: List<Entry> }
pub data Entry { fleet: Fleet, fished: Day, report: Figure, corrections: List<Figure> = [] }

// No two invented histories agree on anything, so rule 1 can only be tested on the page by putting
// another history in the invented one's place.
pub port Records {
  substitute() pure -> List<Logbook>?
}

pub data NoSubstitute {}

pub NoSubstitute is Records {
  fn substitute(self) -> List<Logbook>? { none }
}

pub fn whole_history(number: Int) -> Archive {
  if Records.substitute() is some(logbooks) { archive_of(logbooks) } else { invent(number) }
}

fn archive_of(logbooks: [Logbook]) -> Archive {
  var archive = Archive(record_ends)
  for logbook in logbooks {
    var season = Season(logbook.terms, record_ends)
    for entry in logbook.entries {
      var landing = Landing(entry.fleet, entry.fished, entry.report)
      for correction in entry.corrections { landing.correct(correction) }
      season.add(landing)
    }

    archive.add(season)
  }

  archive
}
