// Running totals. Charts and closures need a total for every day of a year, and adding up all the
// landings again for each day would be too slow to follow a cursor.

// How much a total changes on each day, counted from 0.
pub type Changes { pub readonly amounts: List<Int> }

pub fn Changes.new(days: Size) -> Changes {
  claim result.amounts.size == days
  claim every day in 0..days { result.total_by(day) == 0 }

  Changes { amounts: List.filled(days, 0) }
}

pub spec fn Changes.total_by(self, day: Int) -> Int {
  require 0 <= day < @amounts.size

  @amounts[..day + 1].sum()
}

// Changes the total from this day on. A day that's past the end changes nothing.
pub fn Changes.add(edit self, from: Int, amount: Int) {
  require from >= 0

  claim @amounts.size == old @amounts.size
  claim every day in 0..@amounts.size {
    @total_by(day) == old @total_by(day) + (if from <= day { amount } else { 0 })
  }

  if from < @amounts.size { @amounts[from] += amount }
}

pub fn Changes.totals(self) -> List<Int> {
  claim result.size == @amounts.size
  claim every day, total in result { total == @total_by(day) }

  var totals = List<Int>(), total = 0
  for amount in @amounts {
    total += amount
    totals.push(total)
  }

  totals
}

// Adds several running totals together, for their first `days` days.
pub fn add_up(parts: [List<Int>], days: Size) -> List<Int> {
  require parts.all(part => days <= part.size)

  claim result.size == days
  claim every day, total in result { total == parts.sum(part => part[day]) }

  List.filled_by(days, day => parts.sum(part => part[day]))
}

expect add_up([[1, 2, 3], [10, 20, 30]], 2) == [11, 22]

test "a change counts from its day on" {
  var changes = Changes(4)
  changes.add(1, 10)
  changes.add(3, -4)
  changes.add(4, 99)
  expect changes.totals() == [0, 10, 10, 6]
}
