// Reports and corrections in the order in which officials opened them.
import ./calendar { Day }
import ./fleet { Fleet }
import ./landing { Figure, Landing, Tonnes }
import ./season { Season }

// `replaces` is none for a first report.
pub data Letter { fleet: Fleet, fished: Day, figure: Figure, replaces: Tonnes? }

// The last `count` letters about fishing up to a day, newest first.
pub fn latest_letters(season: Season, through: Day, count: Size) -> List<Letter> {
  // Nothing is listed before it was received, and the newest come first.
  claim every letter in result {
    letter.fished <= through and letter.figure.received <= season.known_on
  }

  claim every at in 1..result.size { result[at - 1].figure.received >= result[at].figure.received }

  // The list is as full as it can be, with letters that were really sent, and none that's left out
  // is newer than one that's in it.
  spec sent = season.landings.filter(it => it.fished <= through).flat_map(it => letters(it))
  claim result.size == min(count, sent.size)
  claim every letter in result {
    result.count(it => it == letter) <= sent.count(it => it == letter)
  }

  claim every letter in sent {
    result.count(it => it == letter) == sent.count(it => it == letter)
      or result.all(it => letter.figure.received <= it.figure.received)
  }

  var found = season.landings.filter(it => it.fished <= through).flat_map(it => letters(it))
  found.sort_by(letter => (-letter.figure.received, -letter.fished))

  spec kept = min(count, found.size)
  prove found == found[..kept] + found[kept..]
  prove every letter in sent {
    sent.count(it => it == letter)
      == found[..kept].count(it => it == letter) + found[kept..].count(it => it == letter)
  }

  prove every letter in found[kept..] {
    found[..kept].all(it => letter.figure.received <= it.figure.received)
  }

  found.truncate(count)
  found
}

fn letters(landing: Landing) -> List<Letter> {
  claim result.size == 1 + landing.corrections.size
  claim every at, letter in result {
    letter.fleet == landing.fleet
      and letter.fished == landing.fished
      and letter.figure == (if at == 0 { landing.report } else { landing.corrections[at - 1] })
  }

  // A correction is shown as replacing the figure just before it, and a first report as replacing
  // nothing.
  claim every at, letter in result {
    if at == 0 { letter.replaces is none } else { letter.replaces == result[at - 1].figure.tonnes }
  }

  var found = List<Letter>(), replaces: Tonnes? = none
  for figure in [landing.report] + landing.corrections {
    found.push(Letter { fleet: landing.fleet, fished: landing.fished, figure, replaces })
    replaces = figure.tonnes
  }

  found
}
