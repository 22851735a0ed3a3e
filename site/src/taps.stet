// Drops the second half of a double tap, before any control hears it. Stet does that too, but for a
// finger it goes by when the page gets round to the tap, which on a slow tablet is too late.
//
// It knows that she hasn't seen a button by its being another element than the one that she tapped.
// So a view that goes on to another sample or report needs a `key` that changes, or Stet would keep
// its buttons. drill.stet and sitting.stet have those keys.
import browser

// In milliseconds, and in CSS pixels.
const time_to_see = 500.0
const finger_drift = 100.0

data Tap { button: Element, x: F64, y: F64 }

// Her last tap that pressed a button, and when the page had drawn what it did.
var last: Tap? = none
var shown_at: F64? = none

pub fn drop_second_halves() { document.on_click(event => hear(event), capture: true) }

fn hear(event: browser.PointerEvent) {
  if event.pointer_type is not "touch" | "pen" { return }
  button = event.target_element?.closest("button")
  if @last is some(first) and is_second_half(event, button, first) {
    event.prevent_default()
    return event.stop_propagation()
  }

  @last = Tap { button: button else return, x: event.client_x, y: event.client_y }
  wait_until_shown()
}

// The time stamp says when her finger lifted, however long the tap then waited for the page.
fn is_second_half(event: browser.PointerEvent, button: Element?, first: Tap) -> Bool {
  if @shown_at is some(shown) and event.time_stamp >= shown + time_to_see { return false }
  if (event.client_x - first.x).hypot(event.client_y - first.y) > finger_drift { return false }

  // She has seen all that's there, unless the first tap took its button from under her finger.
  button != first.button
    and document.element_from_point(first.x, first.y)?.closest("button") != first.button
}

// The first frame draws it, and the second starts once that's done.
action wait_until_shown() {
  restart if running

  @shown_at = none
  _ = await Window.next_frame()
  @shown_at = await Window.next_frame()
}
