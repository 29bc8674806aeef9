// The scales and markers that are laid over a chart.
import ../rules/calendar { day_of, month_name }
import ../rules/season { Terms }
import ./plot { percent_along }

// The room that a level's label needs above and below it, as a percentage of the shortest chart.
const label_reach = 7.5

// A line across the chart at every `step` tonnes. Its number gives way to a `labeled` level nearby.
pub view Gridlines(top: Int, step: Int, labeled: Int? = none) {
  for level in 0..top by step {
    is_crowded =
      labeled is some(other) and percent_along((level - other).abs(), 0, top) < label_reach
    <div class="gridline" style.bottom="{percent_along(level, 0, top)}%">
      if not is_crowded { <span>{level.with_commas()}</span> }
    </div>
  }
}

pub view Months(terms: Terms) {
  <div class="months" aria-hidden="true">
    for month in 1..=12 {
      first = day_of(terms.year, month, 1)
      <span style.left="{percent_along(first, terms.opens, terms.ends)}%">{month_name(first)}</span>
    }
  </div>
}

// A dot, which may have a label, at percentages of the chart's width and height.
pub view Pin(x: F64, y: F64, label: Str = "", ...div) {
  <div class="pin" style.left="{x}%" style.bottom="{y}%" ...>
    if not label.is_empty() { <span>{label}</span> }
  </div>
}
