// Keeps the rest of a double click off whatever its first click uncovered. Closing a dialog
// uncovers the whole page, and taking up a piece uncovers ground where a tent could be pitched.
import browser
import vectors { vec2 }

// The end of the last press, if that was on a dialog or its backdrop, or was left over from one.
var dialog_press: PointerEvent? = none

// The click that last took up a piece.
var taking_click: PointerEvent? = none

// Whether the click at the end of the latest press is to be kept from the buttons.
var is_press_left_over = false

// Whether this pointerdown is the rest of a double click that closed a dialog.
pub fn follows_dialog(event: PointerEvent) -> Bool {
  repeats(@dialog_press, event) and not is_on_dialog(event)
}

// Whether it's the rest of one that took up a piece.
pub fn follows_taking_up(event: PointerEvent) -> Bool { repeats(@taking_click, event) }

pub fn note_taking_up(event: PointerEvent) { @taking_click = event }

// These two hear every press on the page, so no dialog has to say when it closes.
pub fn begin_press(event: PointerEvent) { @is_press_left_over = follows_dialog(event) }

pub fn end_press(event: PointerEvent) {
  @dialog_press = if @is_press_left_over or is_on_dialog(event) { event } else { none }
}

// Stops a left-over click before it gets to a button. One that a key made has a `detail` of 0.
pub fn guard_buttons() {
  window.on_click(
    event => if @is_press_left_over and event.detail > 0 { event.stop_propagation() },
    capture: true,
  )
}

// The browser doesn't count clicks for a pointerdown. A finger wanders further than a mouse.
fn repeats(earlier: PointerEvent?, second: PointerEvent) -> Bool {
  first = earlier else return false
  drift = vec2(second.client_x, second.client_y) - vec2(first.client_x, first.client_y)
  second.time_stamp - first.time_stamp < 500.0
    and drift.length() < (if second.touch { 32.0 } else { 8.0 })
}

fn is_on_dialog(event: PointerEvent) -> Bool {
  browser.event_of(event.handle)?.target_element?.closest("dialog") is not none
}
