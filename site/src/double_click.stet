// Keeps the rest of a double click off whatever its first click uncovered.
import browser
import vectors { vec2 }

// The end of the last press, if that was on a dialog or its backdrop, or was left over from one.
var dialog_press: PointerEvent? = none
var is_press_left_over = false

// The browser doesn't count clicks for a pointerdown. A finger wanders further than a mouse.
pub fn is_double_click(first: PointerEvent, second: PointerEvent) -> Bool {
  drift = vec2(second.client_x, second.client_y) - vec2(first.client_x, first.client_y)
  second.time_stamp - first.time_stamp < 500.0
    and drift.length() < (if second.touch { 32.0 } else { 8.0 })
}

// Whether this pointerdown is the rest of a double click that closed a dialog.
pub fn is_left_over(event: PointerEvent) -> Bool {
  @dialog_press is some(first) and is_double_click(first, event) and not is_on_dialog(event)
}

fn is_on_dialog(event: PointerEvent) -> Bool {
  browser.event_of(event.handle)?.target_element?.closest("dialog") is not none
}

// These two hear every press on the page, so no dialog has to say when it closes.
pub fn begin_press(event: PointerEvent) { @is_press_left_over = is_left_over(event) }

pub fn end_press(event: PointerEvent) {
  @dialog_press = if @is_press_left_over or is_on_dialog(event) { event } else { none }
}

// Stops a left-over click before it gets to a button. One that a key made has a `detail` of 0.
pub fn guard_buttons() {
  window.on_click(
    event => if @is_press_left_over and event.detail > 0 { event.stop_propagation() },
    capture: true,
  )
}
