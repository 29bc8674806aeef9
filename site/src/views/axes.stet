// The scales and markers that are laid over a chart.
import ../rules/calendar { day_of, month_name }
import ../rules/season { Terms }
import ./plot { percent_along }

// A line across the chart at every `step` tonnes.
pub view Gridlines(top: Int, step: Int) {
  for level in 0..top by step {
    <div class="gridline" style.bottom="{percent_along(level, 0, top)}%">
      <span>{level.with_commas()}</span>
    </div>
  }
}

pub view Months(terms: Terms) {
  <div class="months" aria-hidden="true">
    for month in 1..=12 {
      first = day_of(terms.year, month, 1)
      <span style.left="{percent_along(first, terms.opens, terms.ends)}%">{month_name(first)}</span>
    }
  </div>
}

// A dot, which may have a label, at percentages of the chart's width and height.
pub view Pin(x: F64, y: F64, label: Str = "", ...div) {
  <div class="pin" style.left="{x}%" style.bottom="{y}%" ...>
    if not label.is_empty() { <span style.--along="{x}%">{label}</span> }
  </div>
}
