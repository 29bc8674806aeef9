// A slow, plain model of what the page should show. It reads the invented landings' raw figures,
// and shares no arithmetic with the rules.
import test_tabs { BrowserTab, css }
import time
import ./rules/fleet { Fleet }
import ./rules/invent { invent }
import ./rules/landing { Landing }
import ./rules/season { Season }

pub fn day(date: Str) -> Int {
  (time.Date.parse(date) else panic("that isn't a date")).day_number()
}

pub fn whole_season(year: Int) -> Season { invent(1).seasons[year - 2006] }

pub fn weight(landing: Landing, known: Int) -> Int {
  var tonnes = 0
  for figure in [landing.report] + landing.corrections {
    if figure.received <= known { tonnes = figure.tonnes }
  }

  tonnes
}

pub fn reported(season: Season, fished: Int, known: Int, fleet: Fleet? = none) -> Int {
  season.landings
    .filter(it => it.fished <= fished and it.fleet == (fleet else it.fleet))
    .sum(it => weight(it, known))
}

// The last point of a path that `plot` drew, as its x and y.
pub fn last_point(tab: BrowserTab, selector: Str) -> (Int, Int) {
  path = tab.attribute(css(selector), "d") else panic("it isn't a path")
  point = path.words().list().last_where(word => word.has(',')) else panic("it has no points")
  (x, y) = point.replace("L", "").replace("M", "").cut(',')
  (x.to_int() else panic("x isn't a number"), y?.to_int() else panic("y isn't a number"))
}

pub fn tonnes_in(text: Str) -> Int {
  text.replace(",", "").replace(" t", "").replace("−", "-").to_int()
    else panic("that isn't a weight")
}

// Moves the pointer to a fraction of the way across an element.
pub fn point_across(tab: BrowserTab, selector: Str, fraction: F64) {
  box = tab.bounding_box(css(selector))
  tab.point_at(css(selector), box.width * fraction, box.height / 2.0)
}

// Walks through the season a day at a time, adding up every report that would have been in.
pub fn closure(season: Season, known: Int, deadline: Int = 9999) -> Int? {
  received = season.landings.filter(it => it.report.received <= known)
  for today in season.terms.opens..=min(season.terms.ends, known) {
    total = received.sum(it => {
      is_due = today - it.fished >= deadline
      weight(it, if is_due { max(today, it.report.received) } else { today })
    })

    if total >= season.terms.quota { return today }
  }

  none
}

pub fn overshoot(season: Season, known: Int, deadline: Int = 9999) -> Int {
  last_day = closure(season, known, deadline: deadline) else season.terms.ends
  max(reported(season, last_day, known) - season.terms.quota, 0)
}

// Whether an element's middle is within two pixels of a fraction of the way across another.
pub fn is_across(tab: BrowserTab, selector: Str, inside: Str, fraction: F64) -> Bool {
  (box, frame) = (tab.bounding_box(css(selector)), tab.bounding_box(css(inside)))
  (box.x + box.width / 2.0 - frame.x - fraction * frame.width).abs() < 2.0
}

// The same, for a fraction of the way up it.
pub fn is_up(tab: BrowserTab, selector: Str, inside: Str, fraction: F64) -> Bool {
  (box, frame) = (tab.bounding_box(css(selector)), tab.bounding_box(css(inside)))
  (box.y + box.height / 2.0 - frame.y - (1.0 - fraction) * frame.height).abs() < 2.0
}
