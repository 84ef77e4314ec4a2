// Two fingers are a pinch wherever they land, and a pinch never changes the plan.
import browser

// This lasts from a second finger's landing until a new gesture begins.
pub var is_pinching = false

task watch_fingers {
  window.on_pointerdown(event => @is_pinching = not event.is_primary, capture: true)
}
