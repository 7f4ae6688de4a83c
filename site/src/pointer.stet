// Reads pointer events in a drawing's own terms.
import ./vector { Vec }

// How far the pointer is from the middle of an <svg> whose viewBox has this size. The browser
// centers a viewBox, and makes it as large as will fit.
pub fn from_middle(event: PointerEvent, size: Vec) -> Vec {
  units_a_pixel = max(size.x / max(event.width, 1.0), size.y / max(event.height, 1.0))
  Vec { x: event.x - event.width / 2.0, y: event.y - event.height / 2.0 } * units_a_pixel
}

// A notch of a mouse's wheel is five degrees, and a trackpad's slightest stroke is one.
pub fn wheel_degrees(event: PointerEvent) -> Int {
  (event.dy.abs() / 20.0).ceil().copysign(event.dy).to_int_clamped(-5, 5)
}
