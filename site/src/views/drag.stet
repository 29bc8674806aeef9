// A box in which the pointer sets a date. The same dates can be set from the keyboard, in Cursors.
import ../rules/calendar { Day }
import ./plot { value_at }

// `start` is where the date stood before, and `offset` is how far that was from the pointer.
data Grip { pointer: Int, start: Day, offset: Int }

// Pressing the box itself jumps there, while pressing a handle inside it picks the handle up.
pub view DragArea(first: Day, last: Day, day: Day, on.move: Day, children: view(), ...div) {
  var grip: Grip? = none

  fn grab(event: PointerEvent) {
    if event.button != 0 or @grip is not none { return }
    pointed = value_at(event.x, event.width, first, last)
    offset = if event.target_is_self { 0 } else { day.clamp(first, last) - pointed }
    @grip = Grip { pointer: event.id, start: day, offset }

    // A finger may only be starting to scroll the page.
    if event.target_is_self and not event.touch { follow(event) }
  }

  fn follow(event: PointerEvent) {
    held = @grip else return
    if held.pointer != event.id { return }
    on.move((value_at(event.x, event.width, first, last) + held.offset).clamp(first, last))
  }

  fn let_go(event: PointerEvent) {
    if @grip?.pointer != event.id { return }
    if event.touch { follow(event) }
    @grip = none
  }

  fn cancel(event: PointerEvent) {
    held = @grip else return
    if held.pointer != event.id { return }
    on.move(held.start)
    @grip = none
  }

  <div
    class="drag-area"
    on.pointerdown={grab(event)}
    on.pointermove={follow(event)}
    on.pointerup={let_go(event)}
    on.pointercancel={cancel(event)}
    ...
  >
    children()
  </div>
}
