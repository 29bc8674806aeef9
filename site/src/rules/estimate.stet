// Estimates what had been caught but not yet reported, from an archive and nothing else.
import ./archive { Archive }
import ./calendar { Day }
import ./closure { last_fished }
import ./delays { Delays, learn }
import ./fleet { Fleet }
import ./season { Season }

// In judging a fleet's pace, each day counts for this much of the day after it. That halves the
// weight of a day in ten weeks.
const fading = 0.99

// On opening day, last season's pace counts as much as this many fully reported days.
const days_of_precedent = 15.0

// For each day of the season, the tonnes that a fleet is thought to have fished up to that day and
// not reported. A day is missing the fleet's pace, times the share of reports that take longer than
// they've had. Corrections aren't foreseen.
pub fn running_unreported(archive: Archive, season: Season, fleet: Fleet) -> List<Int> {
  // A later archive would teach it delays that nobody had seen yet.
  require archive.today == season.known_on

  claim result.size == season.terms.days()

  // Nothing is thought to be fished after the closure, or after the date known.
  claim every day in 1..result.size {
    if last_fished(season) < season.terms.opens + day { result[day] == result[day - 1] }
  }

  // A fleet that has never been heard from isn't blamed for anything.
  claim if archive.seasons.all(past => past.landings.all(it => it.fleet != fleet)) {
    result.all(total => total == 0)
  }

  terms = season.terms
  delays = learn(archive, fleet, terms.year) else return List.filled(terms.days(), 0)
  fished_until = last_fished(season)

  // If even the last day's reports have had time to arrive, nothing is missing at any pace.
  if delays.share_within(season.known_on - fished_until) == 1.0 {
    return List.filled(terms.days(), 0)
  }

  precedent = archive.season(terms.year - 1)
    .map(before => pace(before, last_fished(before), fleet, delays, none))
  daily_tonnes = pace(season, fished_until, fleet, delays, precedent)

  var running = List<Int>(), missing = 0.0
  for day in terms.opens..=terms.ends {
    if day <= fished_until {
      missing += daily_tonnes * (1.0 - delays.share_within(season.known_on - day))
    }

    running.push(missing.round().to_int() else panic("the estimate isn't a number"))
  }

  running
}

// The tonnes that a fleet has lately been landing in a day. A day whose reports are only half in
// counts as half a day, so that silence about last week isn't mistaken for a poor catch.
fn pace(season: Season, fished_until: Day, fleet: Fleet, delays: Delays, precedent: F64?) -> F64 {
  running = season.running_catch(fleet)
  var days = if precedent is none { 0.0 } else { days_of_precedent }
  var tonnes = days * (precedent else 0.0)
  for at in 0..=fished_until - season.terms.opens {
    landed = running[at] - (if at == 0 { 0 } else { running[at - 1] })
    tonnes = tonnes * fading + F64(landed)
    days = days * fading + delays.share_within(season.known_on - season.terms.opens - at)
  }

  // With no season before it, a fleet's first few reports can look like a day's worth, and would be
  // scaled up to a whole season's. So it's taken to fish an even share of the quota, for as many
  // days as it has less evidence than a precedent would give.
  assumed_days = if precedent is none { max(days_of_precedent - days, 0.0) } else { 0.0 }
  even_pace = F64(season.terms.quota) / F64(Fleet.all.size * season.terms.days())
  (tonnes + assumed_days * even_pace) / (days + assumed_days)
}
