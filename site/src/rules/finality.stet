// The proofs that figures stay put: a real closure from its own day, and by rule 8, every closure
// and overshoot once the season is no longer provisional.
import ./calendar { Day }
import ./closure { closes_on, has_reached_quota }
import ./draft { Draft }
import ./landing { Landing, figures_stop_at }
import ./outlook { final_day, is_provisional }
import ./season { Season, caught }
import ./tally { on_the_books }

// Whether a season's last report and correction had come by its final day.
pub spec fn is_in_on_time(season: Season) -> Bool {
  season.landings.all(it => it.latest().received <= final_day(season.terms))
}

// Once a season is no longer provisional, its closing day and its catch, and so its overshoot, are
// those that the whole record gives, really and under any draft. So they never change.
pub proof fn final_figures_stay(
  whole: Season,
  closure: Day?,
  seen: Season,
  closure_seen: Day?,
  draft: Draft?,
) {
  require is_in_on_time(whole) and not is_provisional(seen) and seen.terms == whole.terms
  require seen.landings == whole.landings.filter_map(it => it.as_of(seen.known_on))
  require closes_on(whole, draft, closure) and closes_on(seen, draft, closure_seen)

  claim closure_seen == closure
  claim every day: Day { caught(seen.landings, day) == caught(whole.landings, day) }

  prove whole.landings.all(it => it.as_of(seen.known_on) == it)
  prove seen.landings == whole.landings
}

// A closure is never foreseen, and one that has happened is never moved by what arrives later.
pub proof fn closure_is_known_on_its_day(
  season: Season,
  closure: Day?,
  earlier: Season,
  closure_then: Day?,
) {
  require earlier.terms == season.terms
  require earlier.landings == season.landings.filter_map(it => it.as_of(earlier.known_on))
  require closes_on(season, none, closure) and closes_on(earlier, none, closure_then)

  claim match closure {
    some(closed) if closed <= earlier.known_on => closure_then == closed
    else => closure_then is none
  }

  prove every day in season.terms.opens..=season.terms.ends {
    has_reached_quota(earlier, day, none)
      == has_reached_quota(season, min(day, earlier.known_on), none)
  } by {
    books_stop_at(season.landings, earlier.known_on, day)
  }
}

// Looking back from `known` finds the books as they really were up to then, and no change after it.
proof fn books_stop_at(landings: [Landing], known: Day, day: Day) {
  claim on_the_books(landings.filter_map(it => it.as_of(known)), day, none)
    == on_the_books(landings, min(day, known), none)

  landing = landings.last() else return
  books_stop_at(landings[..landings.size - 1], known, day)
  if landing.as_of(known) is some(seen) { figures_stop_at(landing, seen, known, day) }
}
