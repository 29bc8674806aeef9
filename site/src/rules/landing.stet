// One landing of fish, and every figure that was ever sent in for it.
import ./calendar { Day }
import ./fleet { Fleet }

// Weights are whole tonnes, so that no total is ever rounded.
pub type Tonnes = Int where it >= 0

// What a report or a correction says that the whole landing weighed.
pub data Figure { received: Day, tonnes: Tonnes }

// Nothing is reported before it's fished, and each figure comes after the one that it replaces.
pub type Landing {
  pub readonly fleet: Fleet,
  pub readonly fished: Day,
  pub readonly report: Figure,
  pub readonly corrections: List<Figure> = [],
}
  claim @fished <= @report.received
  claim every correction in @corrections { @report.received < correction.received }
  claim every later in 0..@corrections.size {
    every earlier in 0..later {
      @corrections[earlier].received < @corrections[later].received
    }
  }

pub fn Landing.new(fleet: Fleet, fished: Day, report: Figure) -> Landing {
  require fished <= report.received

  claim result.fleet == fleet and result.fished == fished
  claim result.report == report and result.tonnes() == report.tonnes

  Landing { fleet, fished, report }
}

// The figure that stands, which is the last one received.
pub fn Landing.latest(self) -> Figure { @corrections.last() else @report }

pub fn Landing.tonnes(self) -> Tonnes { @latest().tonnes }

// The highest figure that was ever sent in.
pub fn Landing.heaviest(self) -> Tonnes {
  claim @tonnes() <= result
  claim every day: Day { @tonnes_on(day) <= result }

  var most = @report.tonnes
  for correction in @corrections { most = max(most, correction.tonnes) }
  most
}

// How many days the first report took.
pub fn Landing.delay(self) -> Int { @report.received - @fished }

pub fn Landing.correct(edit self, correction: Figure) {
  require @latest().received < correction.received

  // A correction replaces the earlier figure, and is never added on top.
  claim @tonnes() == correction.tonnes
  claim @corrections == old @corrections + [correction]
  claim @fleet == old @fleet and @fished == old @fished and @report == old @report

  @corrections.push(correction)
}

// The figure that stood on a day, or 0 if the landing hadn't been reported yet.
pub fn Landing.tonnes_on(self, day: Day) -> Tonnes {
  claim if day < @report.received { result == 0 }
  claim if @report.received <= day and @corrections.all(it => day < it.received) {
    result == @report.tonnes
  }

  claim every figure in @corrections {
    is_newest = @corrections.all(it => it.received <= figure.received or day < it.received)
    if figure.received <= day and is_newest { result == figure.tonnes }
  }

  if day < @report.received { return 0 }
  (@corrections.last_where(it => it.received <= day) else @report).tonnes
}

// The landing as it was known on a day, or none if it hadn't been reported yet.
pub fn Landing.as_of(self, day: Day) -> Landing? {
  claim (result is none) == (day < @report.received)
  claim if result is some(known) {
    known.fleet == @fleet
      and known.fished == @fished
      and known.report == @report
      and known.corrections == @corrections.filter(it => it.received <= day)
  }

  claim if result is some(known) { known.latest().received <= day }
  claim if result is some(known) { known.tonnes() == @tonnes_on(day) }

  if day < @report.received { return none }
  Landing { ..self, corrections: @corrections.filter(it => it.received <= day) }
}

// Looking back from `known` finds the figures that really stood up to then, and no change after it.
pub proof fn figures_stop_at(landing: Landing, seen: Landing, known: Day, day: Day) {
  require landing.as_of(known) == seen

  claim seen.tonnes_on(day) == landing.tonnes_on(min(day, known))
}
