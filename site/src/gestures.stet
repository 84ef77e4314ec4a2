// What every click, drag and pinch has in common.
//
// A field saves its entry when it's left, and that can move anything on the page. So the entry has
// to be saved before a press acts, without moving what's being pressed. A control, such as a
// button, acts when it's clicked. A surface is drawn on, and says so with `data-surface`.
//
// The events of one press come in this order:
//
// 1. pointerdown, which is heard here first. A second finger begins a pinch, and that calls off a
//    drag or a stroke. A mouse on a surface saves the entry now, and the surface is held still.
// 2. The same pointerdown on a surface, which begins its `gesture`.
// 3. mousedown, from a mouse. On a control or a surface, it's kept from leaving the field.
// 4. pointermove, which changes the gesture. If the browser takes the finger to scroll, it sends
//    pointercancel, which calls the gesture off, and nothing more.
// 5. pointerup, which finishes the gesture: the entry is saved, and then the surface acts.
// 6. mouseup, from a mouse. A tap sends mousedown and mouseup now, and a finger that has dragged
//    sends neither. The browser now knows what has been clicked, so the entry is saved.
// 7. click, at which a control or the map acts.
//
// The week's slider is the browser's own. It has a `gesture` too, but makes it from touch events.
import browser

const fields = "input:not([type=checkbox], [type=range]), textarea"
const controls = "a, button, label, [type=checkbox]"
const surfaces = "[data-surface]"

// This lasts from a second finger's landing until a new first finger's.
pub var is_pinching = false

// What has had a mousedown while a field keeps the focus.
var about_to_be_clicked: Element? = none

task listen {
  window.on_pointerdown(event => @is_pinching = not event.is_primary, capture: true)
  window.on_pointerdown(event => hold_surface_still(event), capture: true)
  window.on_mousedown(event => put_off_saving(event), capture: true)
  window.on_mouseup(_ => save_before_click(), capture: true)
}

// A drag or a stroke, which changes nothing until it's finished. `on.pinch` gets one that a pinch
// has called off.
pub helper gesture<T: Copy + Owned>(gives_way_to_pinch: Bool = true, on.pinch: T) {
  pub var so_far: T? = none

  live must_give_way = gives_way_to_pinch and @is_pinching

  pub fn begin(start: T) {
    if not @must_give_way { @so_far = start }
  }

  pub fn change(make_change: pure fn(edit T)) {
    if edit @so_far is some(state) { make_change(edit state) }
  }

  pub fn call_off() { @so_far = none }

  // Saves the entry, and returns the gesture to act on, unless it has been called off.
  pub fn finish() -> T? {
    if @so_far is none { return none }
    await save_entry()
    @so_far.take()
  }

  task give_way {
    run while @must_give_way

    if @so_far.take() is some(state) { on.pinch(state) }
  }
}

// Leaves the field that has the focus, if any, and waits until the page shows what that changed.
pub fn save_entry() {
  field = focused_field() else return
  field.blur()

  // Stet turns down a bad entry when a person leaves the field, but not when code does.
  _ = await field.dispatch_event(FocusEvent("focusout", bubbles: true))
  await next_draw()
}

// Tells what's around a surface about a finger that the surface had kept to itself.
pub fn pass_finger_on(surface: Str, finger: PointerEvent) {
  around = browser.document.element("[data-surface={surface}]").parent_element else return
  _ = await around.dispatch_event(
    browser.PointerEvent(
      "pointerdown",
      bubbles: true,
      pointer_id: finger.id,
      pointer_type: "touch",
      client_x: finger.client_x,
      client_y: finger.client_y,
    )
  )
}

fn focused_field() -> Element? {
  focused = try browser.document.active_element
  if focused.matches(fields) { focused } else { none }
}

// A mouse can't put off leaving the field here, so the page is shifted to keep the surface where it
// was until it's let go.
action hold_surface_still(event: browser.PointerEvent) {
  skip if running

  if event.pointer_type != "mouse" or event.button != 0 or focused_field() is none { return }
  surface = event.target_element?.closest(surfaces) else return
  page = browser.document.element("main")
  top = surface.get_bounding_client_rect().top
  await save_entry()
  page.style.set_property("translate", "0 {top - surface.get_bounding_client_rect().top}px")
  await Window.wait_for(["mouseup", "pointercancel"])
  page.style.set_property("translate", none)
}

fn put_off_saving(event: MouseEvent) {
  @about_to_be_clicked = none
  target = event.target_element else return
  if event.button != 0 or focused_field() is none { return }

  // These act as they're pressed, even inside a label.
  if target.closest("{fields}, select") is not none { return }
  if target.closest("{controls}, {surfaces}") is none { return }
  event.prevent_default()
  @about_to_be_clicked = target
}

action save_before_click() {
  overlap if running

  target = @about_to_be_clicked.take() else return
  await save_entry()
  target.closest("{controls}, [tabindex]")?.focus(focus_visible: false, prevent_scroll: true)
}
