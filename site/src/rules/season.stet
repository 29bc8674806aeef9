// One season's landings as they were known on some day, and the catch that they add up to.
import ./calendar { Day }
import ./fleet { Fleet }
import ./landing { Landing, Tonnes }
import ./running { Changes }

// The rules of a season, which are public before it opens. It runs from `opens` to `ends`, unless
// it's closed early because the quota that all the fleets share has been reached.
pub data Terms { year: Int, opens: Day, ends: Day, quota: Tonnes } where opens <= ends and quota > 0

pub fn Terms.days(self) -> Size {
  // Claims about "every day of the season" count by this, so it mustn't stop short.
  claim @opens + (result - 1) == @ends

  @ends - @opens + 1
}

pub type Season {
  pub readonly terms: Terms,
  pub readonly known_on: Day,
  pub readonly landings: List<Landing> = [],
}
  claim every landing in @landings { @terms.opens <= landing.fished <= @terms.ends }
  // A Season holds nothing from after the day that it's known on, so no function that's given one
  // can look ahead.
  claim every landing in @landings { landing.latest().received <= @known_on }

pub fn Season.new(terms: Terms, known_on: Day) -> Season { Season { terms, known_on } }

pub fn Season.add(edit self, take landing: Landing) {
  require @terms.opens <= landing.fished <= @terms.ends
  require landing.latest().received <= @known_on

  claim @terms == old @terms and @known_on == old @known_on
  claim @landings == old @landings + [landing]

  @landings.push(landing)
}

// How many of the season's days had come by the day that it's known on.
pub fn Season.days_so_far(self) -> Size {
  claim every day in 0..@terms.days() { (day < result) == (@terms.opens + day <= @known_on) }
  claim result <= @terms.days()

  days = @terms.days()
  if @known_on < @terms.opens { return 0 }
  if @known_on < @terms.ends { @known_on - @terms.opens + 1 } else { days }
}

// The season as it was known on an earlier day.
pub fn Season.as_of(self, day: Day) -> Season {
  require day <= @known_on

  claim result.terms == @terms and result.known_on == day
  claim result.landings == @landings.filter_map(it => it.as_of(day))

  Season { terms: @terms, known_on: day, landings: @landings.filter_map(it => it.as_of(day)) }
}

// What the catch means: each landing up to a day of fishing, once, at the figure that stands.
pub spec fn caught(landings: [Landing], through: Day) -> Int {
  landings.sum(it => if it.fished <= through { it.tonnes() } else { 0 })
}

pub spec fn caught_by(fleet: Fleet, landings: [Landing], through: Day) -> Int {
  landings.sum(it => if it.fleet == fleet and it.fished <= through { it.tonnes() } else { 0 })
}

// The catch of all the fleets, from the opening up to and including a day of fishing.
pub fn Season.catch_through(self, fished: Day) -> Int {
  claim result == caught(@landings, fished)

  @landings.sum(it => if it.fished <= fished { it.tonnes() } else { 0 })
}

// A fleet's running catch, for each day of the season.
pub fn Season.running_catch(self, fleet: Fleet) -> List<Int> {
  claim result.size == @terms.days()
  claim every day, total in result { total == caught_by(fleet, @landings, @terms.opens + day) }

  var changes = Changes(@terms.days())
  for at, landing in @landings {
    invariant every day in 0..@terms.days() {
      changes.total_by(day) == caught_by(fleet, @landings[..at], @terms.opens + day)
    }

    if landing.fleet == fleet { changes.add(landing.fished - @terms.opens, landing.tonnes()) }
  }

  changes.totals()
}

pub proof fn fleets_add_up(landings: [Landing], through: Day) {
  claim Fleet.all.sum(fleet => caught_by(fleet, landings, through)) == caught(landings, through)
}

// Looking back counts each landing once, at the figure that stood on that day.
pub proof fn each_landing_counts_once(landings: [Landing], known: Day, through: Day) {
  claim caught(landings.filter_map(it => it.as_of(known)), through)
    == landings.sum(it => if it.fished <= through { it.tonnes_on(known) } else { 0 })
}
