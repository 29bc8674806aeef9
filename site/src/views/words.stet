// How figures are written.

pub fn tonnes(amount: Int) -> Text {
  "{if amount < 0 { "−" } else { "" }}{amount.abs().with_commas()} t"
}

// Gives a change such as "+120 t" or "−35 t".
pub fn signed_tonnes(amount: Int) -> Text { "{if amount < 0 { "" } else { "+" }}{tonnes(amount)}" }

pub fn days(count: Int) -> Text { count.with_noun("day", "days") }

// `part` as a percentage of `whole`, to the nearest whole number.
pub fn percent(part: Int, whole: Int) -> Int {
  if whole == 0 { 0 } else { (200 * part + whole) / (2 * whole) }
}

expect signed_tonnes(-1200) == "−1,200 t" and signed_tonnes(0) == "+0 t"
expect percent(1, 3) == 33 and percent(2, 3) == 67 and percent(0, 0) == 0
