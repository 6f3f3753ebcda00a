import ./rules/vector { Vector }

// Where a pointer is in the window, in pixels.
pub fn on_screen(event: PointerEvent) -> Vector { Vector { x: event.client_x, y: event.client_y } }
