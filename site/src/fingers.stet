// A finger aims as soon as it lands, before it can be known whether it's the start of a pinch or a
// scroll. If it is, the aim goes back to where it was.
import browser
import ./actions { Bookmark }
import ./hand

// The aim from before the latest finger landed, for as long as that finger may move it.
var earlier_aim: Bookmark? = none

pub live may_aim = @earlier_aim is not none

// This hears each finger before the field does, even one that lands elsewhere on the page.
pub fn watch() {
  window.on_pointerdown(event => {
    if event.pointer_type != "touch" { return }
    if event.is_primary { @earlier_aim = none } else { take_back() }
  }, capture: true)
}

// Lets a finger that has landed on the field aim, unless another is already down. Returns whether
// it may.
pub fn land(event: PointerEvent) -> Bool {
  is_alone = browser.event_of(event.handle)?.as<browser.PointerEvent>()?.is_primary == true
  if is_alone and is_on_canvas(event) { @earlier_aim = actions.bookmark() }
  @may_aim
}

// A phone also sends the canvas a touch that lands just beside it, as a swipe to a button may.
fn is_on_canvas(event: PointerEvent) -> Bool {
  0.0 <= event.x <= event.width and 0.0 <= event.y <= event.height
}

// With nothing in hand, this means that the browser has taken the finger to scroll with.
pub fn cancel(event: PointerEvent) {
  if event.touch and hand.is_empty { take_back() }
}

fn take_back() {
  if @earlier_aim is some(earlier) { actions.go_back(earlier) }
  @earlier_aim = none
}
