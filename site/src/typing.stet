// A field saves its entry when it's left, which can move anything on the page. So a press mustn't
// leave the field until the browser knows what has been clicked.
import browser

const fields = "input:not([type=checkbox], [type=range]), textarea"

// A control acts when it's let go. A surface is drawn on, from the moment that it's pressed.
const controls = "a, button, label, [type=checkbox]"
const surfaces = ".map, .sketchpad"

// What's being pressed while a field keeps the focus.
var pressed: Element? = none

task keep_clicks {
  window.on_pointerdown(event => hold_surface_still(event), capture: true)

  // A tap sends these two as well, once the finger has lifted.
  window.on_mousedown(event => put_off_leaving(event), capture: true)
  window.on_mouseup(_ => leave_before_click(), capture: true)
}

// Saves what has been typed. A finger doesn't leave a field by dragging, so whatever a drag changes
// has to call this first.
pub fn leave_field() {
  field = focused_field() else return
  field.blur()

  // Stet turns down a bad entry when a person leaves the field, but not when code does.
  _ = await field.dispatch_event(FocusEvent("focusout", bubbles: true))
  await next_draw()
}

fn focused_field() -> Element? {
  focused = try document.active_element
  if focused.matches(fields) { focused } else { none }
}

fn put_off_leaving(event: MouseEvent) {
  @pressed = none
  target = event.target_element else return
  if event.button != 0 or focused_field() is none { return }

  // These act as they're pressed, even inside a label.
  if target.closest("{fields}, select") is not none { return }
  if target.closest("{controls}, {surfaces}") is none { return }
  event.prevent_default()
  @pressed = target
}

action leave_before_click() {
  overlap if running

  target = replace(edit @pressed, none) else return
  await leave_field()
  target.closest("{controls}, [tabindex]")?.focus(focus_visible: false, prevent_scroll: true)
}

// A mouse can't put off leaving the field here, so the surface is held where it was until it's let
// go.
action hold_surface_still(event: browser.PointerEvent) {
  skip if running

  if event.pointer_type != "mouse" or event.button != 0 or focused_field() is none { return }
  surface = event.target_element?.closest(surfaces) else return
  page = document.element("main")
  top = surface.get_bounding_client_rect().top
  await leave_field()
  page.style.set_property("translate", "0 {top - surface.get_bounding_client_rect().top}px")
  await Window.wait_for(["mouseup", "pointercancel"])
  page.style.set_property("translate", none)
}
