// A field saves its entry when it's left.
import browser

// A mouse leaves the field as it presses elsewhere, but a finger only does so at the end of a tap.
// By then the field may have gone, or be about another week.
pub fn leave_field(event: PointerEvent) {
  if (event.touch or event.pen) and document.active_element is some(field) { field.blur() }
}
