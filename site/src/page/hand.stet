// What the pointer does on the map.
import extra/gestures { Pointers }
import ./viewport

var pointers = Pointers()

pub fn press(event: PointerEvent) { @pointers.press(event) }

pub fn move(event: PointerEvent) {
  if @pointers.move(event) is some(motion) { viewport.follow(motion) }
}

pub fn lift(event: PointerEvent) { @pointers.lift(event) }

pub fn cancel(event: PointerEvent) { @pointers.cancel(event) }

pub fn turn_wheel(event: PointerEvent) {
  event.prevent_default()
  viewport.follow(gestures.wheel(event, always_zooms: true))
}
