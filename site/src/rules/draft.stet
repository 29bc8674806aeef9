// A draft of the treaty: how soon each fleet would have to report.
import ./fleet { Fleet }

pub const longest_deadline = 90

// The most days that a first report may take.
pub type Deadline = Int where 0 <= it <= longest_deadline

// What a draft says of one fleet. Anything but `general` is an exception.
pub type Clause = general | own(Deadline) | exempt

// Where a draft is optional, none means as things happened. `clauses` is in the order of
// `Fleet.all`. If it covers corrections, a fleet must own up to a landing's full weight in time.
pub data Draft {
  general: Deadline,
  clauses: [Clause; Fleet.all.size] = [:general; Fleet.all.size],
  covers_corrections: Bool = false,
}

pub fn Draft.clause(self, fleet: Fleet) -> Clause { @clauses[Int(fleet)] }

// Returns none for a fleet that's exempt.
pub fn Draft.deadline(self, fleet: Fleet) -> Deadline? {
  // The claims about replays call this too, so a slip here would otherwise leave them all true.
  claim (result is none) == (@clause(fleet) is :exempt)
  claim if @clause(fleet) is :general { result == @general }
  claim if @clause(fleet) is :own(days) { result == days }

  match @clause(fleet) {
    :general => @general
    :own(days) => days
    :exempt => none
  }
}

pub fn Draft.has_exceptions(self) -> Bool { @clauses.any(clause => clause != :general) }

pub fn Draft.with_clause(self, fleet: Fleet, clause: Clause) -> Draft {
  claim result.clause(fleet) == clause and result.general == @general
  claim result.covers_corrections == @covers_corrections
  claim every other: Fleet { other == fleet or result.clause(other) == @clause(other) }

  var changed = self
  changed.clauses[Int(fleet)] = clause
  changed
}

pub fn Draft.with_general(self, days: Deadline) -> Draft {
  claim result.general == days and result.covers_corrections == @covers_corrections
  claim every fleet: Fleet { result.clause(fleet) == @clause(fleet) }

  // It moves the deadline of just the fleets that follow it.
  claim every fleet: Fleet {
    result.deadline(fleet)
      == (if @clause(fleet) is :general { some(days) } else { @deadline(fleet) })
  }

  Draft { ..self, general: days }
}

pub fn are_corrections_covered(draft: Draft?) -> Bool {
  // The claims about the tally call this too, so a slip here would otherwise leave them all true.
  claim result == (draft is some(it) and it.covers_corrections)

  draft?.covers_corrections else false
}

// Both cover corrections or neither does, and every fleet that has a deadline in `loose` has one in
// `strict` that's no longer.
pub spec fn is_as_strict(strict: Draft, loose: Draft?) -> Bool {
  if loose is some(other) and other.covers_corrections != strict.covers_corrections { return false }
  every fleet: Fleet {
    if loose?.deadline(fleet) is some(longer) {
      strict.deadline(fleet) is some(days) and days <= longer
    }
  }
}
