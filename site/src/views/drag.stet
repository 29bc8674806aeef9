// A box in which the pointer sets a date. The same dates can be set from the keyboard, in Cursors.
import ../rules/calendar { Day }
import ./plot { value_at }

// A finger may only be starting to scroll the page, until it has gone this many pixels sideways.
const finger_slack = 8.0

// `start` is where the date stood before, and `offset` is how far that was from the pointer.
data Grip {
  pointer: Int,
  x: F64,
  start: Day,
  offset: Int,
  is_handle: Bool,
  has_moved: Bool = false,
}

// Pressing the box itself jumps there, while pressing a handle inside it picks the handle up.
pub view DragArea(first: Day, last: Day, day: Day, on.move: Day, children: view(), ...div) {
  var grip: Grip? = none

  fn held_by(event: PointerEvent) -> Grip? {
    if @grip?.pointer == event.id { @grip } else { none }
  }

  fn day_at(event: PointerEvent, held: Grip) -> Day {
    (value_at(event.x, event.width, first, last) + held.offset).clamp(first, last)
  }

  fn move_to(event: PointerEvent, held: Grip) {
    @grip = Grip { ..held, has_moved: true }
    on.move(day_at(event, held))
  }

  fn grab(event: PointerEvent) {
    if event.button != 0 or @grip is not none { return }
    pointed = value_at(event.x, event.width, first, last)
    is_handle = not event.target_is_self
    offset = if is_handle { day.clamp(first, last) - pointed } else { 0 }
    @grip = Grip { pointer: event.id, x: event.x, start: day, offset, is_handle }
    follow(event)
  }

  fn follow(event: PointerEvent) {
    held = held_by(event) else return
    may_be_scrolling = event.touch and (event.x - held.x).abs() <= finger_slack

    // A handle at the edge can stand for a date far beyond it, which it keeps until it's moved.
    is_in_place = held.is_handle and day_at(event, held) == held.start.clamp(first, last)
    if held.has_moved or not (may_be_scrolling or is_in_place) { move_to(event, held) }
  }

  fn let_go(event: PointerEvent) {
    held = held_by(event) else return
    is_tap = event.touch and not held.has_moved
    if is_tap and not held.is_handle { move_to(event, held) }
    @grip = none
  }

  fn cancel(event: PointerEvent) {
    held = held_by(event) else return
    if held.has_moved { on.move(held.start) }
    @grip = none
  }

  <div
    class="drag-area"
    on.pointerdown={grab(event)}
    on.pointermove={follow(event)}
    on.pointerup={let_go(event)}
    on.pointercancel={cancel(event)}
    ...
  >
    children()
  </div>
}
