// What a mouse or a finger does, from the press to the action that it calls. A stylus counts as a
// mouse. app.stet attaches every listener, and the order in which they fire doesn't matter.
import browser
import vectors { vec2 }
import ./actions { Bookmark }
import ./choice
import ./double_click
import ./hand
import ./picture/paint
import ./play
import ./rules/gear
import ./rules/geometry { Coordinate, Point, units_per_meter }

// A finger chooses a piece from this far away, which makes a stake over 44 pixels wide on a phone.
const finger_reach = units_per_meter

// A finger aims as soon as it lands, before it can be known whether it's the start of a pinch or a
// scroll. So this is what to go back to, for as long as the latest finger may aim.
var before_finger: Bookmark? = none

// These four hear the field.
pub fn enter(event: PointerEvent) {
  if not event.touch { actions.single_out(spot_under(event)) }
}

pub fn move(event: PointerEvent) {
  if event.touch { finger_move(event) } else { mouse_move(event) }
}

pub fn press(event: PointerEvent) {
  if event.touch { finger_down(event) } else { mouse_down(event) }
}

pub fn cancel(event: PointerEvent) {
  // With nothing in hand, this means that the browser has taken the finger to scroll with.
  if event.touch and hand.is_empty { take_back_finger() }
}

// A piece stays chosen when the mouse leaves it, so that the mouse can go on to the panel. The aim
// follows meanwhile, so the waiting tent comes back under the mouse.
fn mouse_move(event: PointerEvent) {
  if hand.is_choosing and piece_near(event, 0) is some(piece) { choice.choose(piece) }
  actions.point_at(spot_under(event))
}

fn mouse_down(event: PointerEvent) {
  if double_click.follows_dialog(event) { return }
  mouse_move(event)
  actions.single_out(spot_under(event))
  if event.button == 2 or event.ctrl { actions.rotate() } else if event.button == 0 { click(event) }
}

fn click(event: PointerEvent) {
  match hand.holding {
    :tent(_) => if not double_click.follows_taking_up(event) { actions.confirm() }
    :piece(_) => actions.confirm()
    :choosing => if piece_near(event, 0) is not none {
      double_click.note_taking_up(event)
      actions.confirm()
    }
    :nothing => {}
  }
}

// A finger only aims or chooses, since it hides what's under it. A button makes the move.
fn finger_down(event: PointerEvent) {
  is_alone = browser.event_of(event.handle)?.as<browser.PointerEvent>()?.is_primary == true
  count_finger(is_alone)
  if not is_alone or not is_on_canvas(event) or double_click.follows_dialog(event) { return }
  @before_finger = actions.bookmark()
  finger_move(event)
  actions.single_out(spot_under(event))
}

// Unlike a mouse, a finger that's choosing leaves the waiting tent where it is.
fn finger_move(event: PointerEvent) {
  if @before_finger is none { return }
  if not hand.is_choosing { return actions.point_at(spot_under(event)) }
  if piece_near(event, finger_reach) is some(piece) { choice.choose(piece) }
}

// A finger that lands off the field can be half of a pinch too.
pub fn count_fingers_elsewhere() {
  window.on_pointerdown(event => {
    is_on_field = event.target_element?.closest("#field") is not none
    if event.pointer_type == "touch" and not is_on_field { count_finger(event.is_primary) }
  }, capture: true)
}

// A finger on its own leaves the last one's aim to stand, and a second makes it a pinch.
fn count_finger(is_alone: Bool) {
  if is_alone { @before_finger = none } else { take_back_finger() }
}

fn take_back_finger() {
  if @before_finger is some(earlier) { actions.go_back(earlier) }
  @before_finger = none
}

// A phone also sends the canvas a touch that lands just beside it, as a swipe to a button may.
fn is_on_canvas(event: PointerEvent) -> Bool {
  0.0 <= event.x <= event.width and 0.0 <= event.y <= event.height
}

fn piece_near(event: PointerEvent, reach: Int) -> gear.Piece? {
  gear.nearest_piece(play.current.camp.site.gear, spot_under(event), reach)
}

// This may be outside the fence. The canvas may be shown at any size.
fn spot_under(event: PointerEvent) -> Point {
  spot = vec2(event.x, event.y) * (paint.width / event.width) - paint.margin
  Point(coordinate(spot.x), coordinate(spot.y))
}

// A drag can leave the canvas, so this keeps to the range of a Coordinate.
fn coordinate(units: F64) -> Coordinate { units.floor().to_int_clamped(-10_000, 10_000) }
