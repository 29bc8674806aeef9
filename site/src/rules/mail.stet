// Reports and corrections in the order in which officials opened them.
import ./calendar { Day }
import ./fleet { Fleet }
import ./landing { Figure, Landing, Tonnes }
import ./season { Season }

// `replaces` is none for a first report.
pub data Letter { fleet: Fleet, fished: Day, figure: Figure, replaces: Tonnes? }

// The last `count` letters about fishing up to a day, newest first.
pub fn latest_letters(season: Season, through: Day, count: Size) -> List<Letter> {
  var found = season.landings.filter(it => it.fished <= through).flat_map(it => letters(it))
  found.sort_by(letter => (-letter.figure.received, -letter.fished))
  found.truncate(count)
  found
}

fn letters(landing: Landing) -> List<Letter> {
  var found = List<Letter>(), replaces: Tonnes? = none
  for figure in [landing.report] + landing.corrections {
    found.push(Letter { fleet: landing.fleet, fished: landing.fished, figure, replaces })
    replaces = figure.tonnes
  }

  found
}
