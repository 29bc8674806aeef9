// What the charts share. A chart's SVG is drawn in the units of its data and stretched to fit,
// while its words are HTML that's placed by percentages, so that they keep their size on any
// screen.

// How far `value` is along the way from `low` to `high`, as a percentage from 0 to 100.
pub fn percent_along(value: Int, low: Int, high: Int) -> F64 {
  (100.0 * F64(value - low) / F64(high - low)).clamp(0.0, 100.0)
}

// The inverse of `percent_along`, for a pointer that's `pixels` into a box of some `size`.
pub fn value_at(pixels: F64, size: F64, low: Int, high: Int) -> Int {
  low + (pixels / max(size, 1.0) * F64(high - low)).round().to_int_clamped(-100_000, 100_000)
}

// A line through `values`, one unit apart.
pub fn line(values: [Int]) -> Text {
  var path = ""
  for x, y in values {
    is_flat = 0 < x < values.size - 1 and values[x - 1] == y and values[x + 1] == y
    if not is_flat { path.add("{if x == 0 { "M" } else { " L" }}{x},{y}") }
  }

  path
}

// The area under a line.
pub fn area(values: [Int]) -> Text {
  if values.is_empty() { "" } else { "{line(values)} V0 H0 Z" }
}

// The part of the area under a line that's above `floor`.
pub fn band(values: [Int], floor: Int) -> Text {
  if values.all(y => y <= floor) { "" } else { "{line(values.map(y => max(y, floor)))} V{floor} Z" }
}

// One layer of a chart, whose children are drawn with y upward, from 0 to `top`.
pub view Layer(right: Int, top: Int, children: view(), ...svg) {
  <svg
    class="layer"
    viewBox="0 {-top} {right} {top}"
    preserveAspectRatio="none"
    aria-hidden="true"
    ...
  >
    <g transform="scale(1 -1)">children()</g>
  </svg>
}

expect line([0, 5, 5, 5, 5, 9]) == "M0,0 L1,5 L4,5 L5,9"
expect area([3, 4]) == "M0,3 L1,4 V0 H0 Z" and area([]) == ""
expect band([1, 6], 4) == "M0,4 L1,6 V4 Z" and band([1, 4], 4) == ""
expect percent_along(15, 10, 30) == 25.0 and percent_along(99, 10, 30) == 100.0
expect value_at(50.0, 200.0, 10, 30) == 15
