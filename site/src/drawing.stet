// The stroke that's being drawn. The scene doesn't change until it's finished.
import browser
import widgets/toasts

import ./field
import ./line { Point, field_width }
import ./pen { Pen }
import ./shapes { vec }
import ./studio

// A hand that's holding still moves by less than this, whatever the size of the screen.
const tremor_pixels = 5.0

pub var stroke: Pen? = none

// Only the pointer that began a stroke can go on with it, so a palm that lands later does no harm.
var pointer_id = 0

pub live is_active = @stroke is not none

// A pen that's held still sends no events, but its pause should be seen to grow.
task watch_for_holds {
  run while @is_active

  loop {
    now = await Window.next_frame()
    if edit @stroke is some(held) { held.wait_until(now) }
  }
}

fn point_under(event: PointerEvent) -> Point {
  field.nearest_point(vec(event.x, event.y) * (field.width / event.width))
}

pub fn begin(event: PointerEvent) {
  if event.button != 0 or (@is_active and event.id != @pointer_id) { return }
  tremor = (tremor_pixels * F64(field_width) / event.width).to_int_clamped(1, field_width)
  @stroke = Pen(point_under(event), event.time_stamp, tremor)
  @pointer_id = event.id
}

pub fn extend(event: PointerEvent) {
  if event.id != @pointer_id { return }
  if edit @stroke is some(held) {
    for movement in movements_in(event) { held.move_to(point_under(movement), movement.time_stamp) }
  }
}

// One event stands for all the movements since the page last heard of any, which may be long ago.
// Some browsers keep just the latest.
fn movements_in(event: PointerEvent) -> List<PointerEvent> {
  own = browser.event_of(event.handle)?.as<browser.PointerEvent>() else return [event]
  kept = own.get_coalesced_events() catch _ { return [event] }
  latest = kept.last() else return [event]

  // These are measured from the event, since a page test gives only that its own clock's time.
  kept.map(it => PointerEvent {
    ..event,
    x: event.x + it.client_x - event.client_x,
    y: event.y + it.client_y - event.client_y,
    time_stamp: event.time_stamp - (latest.time_stamp - it.time_stamp),
  })
}

pub fn finish(event: PointerEvent) {
  if event.id != @pointer_id { return }
  extend(event)
  finished = replace(edit @stroke, none) else return
  points = finished.line() else {
    toasts.show("Keep the pointer down, and drag to draw a line.")
    return
  }

  if finished.is_dry() {
    toasts.show("The pen ran out of ink, so the line ends early.")
  }

  studio.set_line(points)
}

pub fn lose_pointer(event: PointerEvent) {
  if event.id == @pointer_id { cancel() }
}

pub fn cancel() { @stroke = none }
