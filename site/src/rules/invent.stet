// Invents twenty seasons of landings. The same seed always gives the same history.
import math { pi }
import random { Rng }
import ./archive { Archive }
import ./calendar { Day, date_of, day_of }
import ./closure { closing_day }
import ./finality { is_in_on_time }
import ./fleet { Fleet }
import ./landing { Figure, Landing }
import ./season { Season, Terms }

pub const first_year = 2006
pub const last_year = 2025
pub const record_opens: Day = day_of(first_year, 1, 1)
pub const last_season_ends: Day = day_of(last_year, 12, 31)

// The record runs on for a year, which is long enough for the last correction to come in.
pub const record_ends: Day = day_of(last_year + 1, 12, 31)

// How the claims below add up to a season being all in by the end of the next year:
// - A straggle is at most five times its scale, and no scale is over 6, so it's at most 30.
// - Calder's straggles are in weeks, so no first report takes more than 10 + 7 × 30 = 220 days.
// - Two corrections of at most 70 days each bring that to 360.
// So even a landing on 31 December has its last figure within 365 days. These bounds are only what
// the proof needs, and no first report really takes 120 days.
const largest_scale = 6.0
const longest_straggle = 30
const slowest_first_report = 220
const most_corrections = 2
const longest_correction_wait = 70
const days_in_a_year = 365

// A fleet can average more than one landing a day, which a single chance couldn't give. So it has
// this many tries, which share that average between them.
const tries_a_day = 2

// A fleet's share of the fishing, which drifts from the first season to the last.
table shares(fleet: Fleet) -> (F64, F64) {
  :skerry   => (0.16, 0.09)
  :norvik   => (0.24, 0.18)
  :calder   => (0.26, 0.17)
  :tessaly  => (0.18, 0.20)
  :meridian => (0.16, 0.36)
}

// What a landing usually weighs, how often a figure is corrected, and what that tends to add to it.
data Habits { tonnes: F64, corrected: F64, bias: F64 }

table habits(fleet: Fleet) -> Habits {
  :skerry   => Habits { tonnes: 20.0, corrected: 0.08, bias: 0.0 }
  :norvik   => Habits { tonnes: 50.0, corrected: 0.20, bias: -0.03 }
  :calder   => Habits { tonnes: 50.0, corrected: 0.25, bias: 0.05 }
  :tessaly  => Habits { tonnes: 45.0, corrected: 0.30, bias: 0.08 }
  :meridian => Habits { tonnes: 85.0, corrected: 0.45, bias: 0.16 }
}

pub fn invent(seed: Int) -> Archive {
  // This is what makes it safe to call a season final by the calendar.
  claim every season in result.seasons { is_in_on_time(season) }

  var rng = random.new(seed), archive = Archive(record_ends), quota = 20_000
  for year in first_year..=last_year {
    invariant every season in archive.seasons { is_in_on_time(season) }

    quota = (quota + 500 * rng.between(-3, 3)).clamp(15_000, 25_000)
    terms = Terms { year, opens: day_of(year, 1, 1), ends: day_of(year, 12, 31), quota }
    archive.add(stopped_at_closure(fish_all_year(edit rng, terms)))
  }

  archive
}

// What would be landed if the fishery were never closed.
fn fish_all_year(edit rng: Rng, terms: Terms) -> Season {
  claim result.terms == terms
  claim result.landings.all(it => it.latest().received <= terms.ends + days_in_a_year)

  // In a good year the quota could be caught twice over, and in a poor one just once.
  daily_tonnes = F64(terms.quota) / 365.0 * (1.15 + 1.15 * rng.float())
  era = F64(terms.year - first_year) / F64(last_year - first_year)
  var season = Season(terms, record_ends)
  for day in terms.opens..=terms.ends {
    weather = 0.8 + 0.3 * (pi * F64(day - terms.opens) / 365.0).sin()
    for fleet in Fleet.all {
      (early, late) = shares(fleet)
      landings = daily_tonnes * weather * (early + (late - early) * era) / habits(fleet).tonnes
      for _ in 0..tries_a_day {
        if rng.chance(landings / F64(tries_a_day)) { season.add(land(edit rng, fleet, day)) }
      }
    }
  }

  season
}

// Nothing is reported before it's fished, so leaving out the later landings can't move the closure.
fn stopped_at_closure(season: Season) -> Season {
  claim result.terms == season.terms and result.landings.all(it => season.landings.has(it))

  closed = closing_day(season, none) else season.terms.ends
  var stopped = Season(season.terms, season.known_on)
  for landing in season.landings {
    if landing.fished <= closed { stopped.add(landing) }
  }

  stopped
}

fn land(edit rng: Rng, fleet: Fleet, fished: Day) -> Landing {
  claim result.latest().received <= fished + days_in_a_year

  usual = habits(fleet)
  received = fished + delay(edit rng, fleet, fished)
  tonnes = whole_tonnes(usual.tonnes * (0.5 + rng.float()))
  var landing = Landing(fleet, fished, Figure { received, tonnes })
  while landing.corrections.size < most_corrections and rng.chance(usual.corrected) {
    invariant landing.latest().received
      <= received + longest_correction_wait * landing.corrections.size

    corrected = whole_tonnes(F64(landing.tonnes()) * (1.0 + usual.bias + 0.12 * rng.normal()))
    if corrected == landing.tonnes() { break }
    wait = rng.between(10, longest_correction_wait)
    landing.correct(Figure { received: landing.latest().received + wait, tonnes: corrected })
  }

  landing
}

fn whole_tonnes(weight: F64) -> Int { weight.round().to_int_clamped(1, 1000) }

// How many days a first report takes, as Fleet's `habit` describes it.
fn delay(edit rng: Rng, fleet: Fleet, fished: Day) -> Int {
  claim result <= slowest_first_report

  date = date_of(fished)
  match fleet {
    :skerry => straggle(edit rng, 1.5)
    :norvik => 3 + straggle(edit rng, 6.0)
    :calder => 8 - date.weekday() + 3 + 7 * straggle(edit rng, 1.6)
    :tessaly => date.year_month().last_day().day - date.day + 20 + straggle(edit rng, 4.0)
    :meridian => rng.between(20, 55) + rng.between(10, 55)
  }
}

// A wait that's usually shorter than `scale`, but now and then as much as five times that.
fn straggle(edit rng: Rng, scale: F64) -> Int {
  claim if 0.0 <= scale <= largest_scale { result <= longest_straggle }

  wait = scale * min(-(1.0 - rng.float()).ln(), 5.0)
  prove if 0.0 <= scale <= largest_scale { not wait > F64(longest_straggle) }
  wait.floor().to_int_clamped(0, 60)
}
