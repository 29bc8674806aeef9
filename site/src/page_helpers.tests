// Helpers for page tests, which read back what the page shows and work its controls.
import test_tabs { BrowserTab, css }
import ./rules/fleet { Fleet }

// The label of the draft's checkbox.
pub const the_box = "Deadlines cover corrections"

// What's picked for each fleet, from Meridian down to Skerry.
pub fn chosen(tab: BrowserTab) -> List<Text> {
  Fleet.all.reversed().map(fleet => tab.value("{fleet.short}'s deadline"))
}

pub fn tonnes_in(text: Str) -> Int {
  text.replace(",", "").replace(" t", "").replace("−", "-").to_int()
    else panic("that isn't a weight")
}

// The last point of a path that `plot` drew, as its x and y.
pub fn last_point(tab: BrowserTab, selector: Str) -> (Int, Int) {
  path = tab.attribute(css(selector), "d") else panic("it isn't a path")
  point = path.words().list().last_where(word => word.has(',')) else panic("it has no points")
  (x, y) = point.replace("L", "").replace("M", "").cut(',')
  (x.to_int() else panic("x isn't a number"), y?.to_int() else panic("y isn't a number"))
}

// The height of a path that `plot` drew, on each of its days. It has no points where it's flat.
pub fn heights(tab: BrowserTab, selector: Str) -> List<Int> {
  path = tab.attribute(css(selector), "d") else panic("it isn't a path")
  var found = List<Int>()
  for word in path.words() {
    (across, some(up)) = word[1..].cut(',') else continue
    (x, y) =
      (across.to_int() else panic("x isn't a number"), up.to_int() else panic("y isn't a number"))
    if x > found.size and found.last() != y { panic("the line skips days on a slope") }
    found.grow_by(x + 1 - found.size, y)
  }

  found
}

// Whether an element's middle is within two pixels of a fraction of the way across another.
pub fn is_across(tab: BrowserTab, selector: Str, inside: Str, fraction: F64) -> Bool {
  (box, frame) = (tab.bounding_box(css(selector)), tab.bounding_box(css(inside)))
  (box.x + box.width / 2.0 - frame.x - fraction * frame.width).abs() < 2.0
}

// The same, for a fraction of the way up it.
pub fn is_up(tab: BrowserTab, selector: Str, inside: Str, fraction: F64) -> Bool {
  (box, frame) = (tab.bounding_box(css(selector)), tab.bounding_box(css(inside)))
  (box.y + box.height / 2.0 - frame.y - (1.0 - fraction) * frame.height).abs() < 2.0
}

// Moves the pointer to a fraction of the way across an element.
pub fn point_across(tab: BrowserTab, selector: Str, fraction: F64) {
  box = tab.bounding_box(css(selector))
  tab.point_at(css(selector), box.width * fraction, box.height / 2.0)
}
