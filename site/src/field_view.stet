// The canvas that shows the field, and takes the pointer.
import browser
import vectors { vec2 }
import ./actions
import ./aim
import ./choice
import ./double_click { is_double_click, is_left_over }
import ./fingers
import ./hand
import ./keys
import ./outlook
import ./picture/air { Air }
import ./picture/easel
import ./picture/paint
import ./picture/scene { Pitch, Scene, Timing }
import ./picture/trails { Trail }
import ./play
import ./rules/gear { Piece }
import ./rules/geometry { Coordinate, Point, units_per_meter }
import ./spotlight

// A finger chooses a piece from this far away, which makes a stake over 44 pixels wide on a phone.
const finger_reach = units_per_meter

// The click that last took up a piece.
var taking_click: PointerEvent? = none

live shown = Scene {
  camp: outlook.camp,
  air: Air(outlook.forecast.wind, outlook.camp.site),
  pitches: List.filled_by(outlook.guests.size, index => pitch_to_draw(index)),
  ghost: if outlook.trial is :fits(_) and aim.tent is not none {
    play.current.guests.size
  } else {
    none
  },
  misfit: if outlook.trial is :refused(_) { aim.tent } else { none },
  ghost_piece: if outlook.trial is :fits(_) { aim.piece } else { none },
  misfit_piece: if outlook.trial is :refused(_) { aim.piece } else { none },
  chosen_piece: choice.piece,
  spotlight: spotlight.tent,
  is_dark: play.current.is_dark(),
}

fn pitch_to_draw(index: Size) -> Pitch {
  review = outlook.verdicts[index]
  before = outlook.standing_verdicts.get(index) else review
  Pitch {
    tent: outlook.camp.site.tents[index],
    camper: outlook.guests[index],
    review,
    trail: Trail(outlook.camp, index),
    change: review.stars() - before.stars(),
  }
}

fn pixels_wide(canvas: HTMLCanvasElement) -> F64 {
  F64(canvas.client_width) * min(window.device_pixel_ratio, 2.0)
}

fn animate(canvas: HTMLCanvasElement) {
  var timing = Timing {}
  var last_frame = await Window.next_frame()
  loop {
    // The backdrop is painted again only for a new size or a new field.
    (size, number) = (pixels_wide(canvas), play.field_number)
    picture = easel.set_up(canvas, size, play.current.festival.field) else return
    while size == pixels_wide(canvas) and number == play.field_number {
      picture.draw(@shown, timing)
      frame = await Window.next_frame()
      timing.advance(@shown, (frame - last_frame) / 1000.0)
      last_frame = frame

      // This stills the wind and the flapping, but people still walk to the tap.
      if Window.matches_media("(prefers-reduced-motion: reduce)") { timing.now = 0.0 }
    }
  }
}

// This may be outside the fence. The canvas may be shown at any size.
fn spot_under(event: PointerEvent) -> Point {
  spot = vec2(event.x, event.y) * (paint.width / event.width) - paint.margin
  Point(coordinate(spot.x), coordinate(spot.y))
}

// A drag can leave the canvas, so this keeps to the range of a Coordinate.
fn coordinate(units: F64) -> Coordinate { units.floor().to_int_clamped(-10_000, 10_000) }

fn piece_under(event: PointerEvent) -> Piece? {
  reach = if event.touch { finger_reach } else { 0 }
  gear.nearest_piece(play.current.camp.site.gear, spot_under(event), reach)
}

// A piece stays chosen when the pointer leaves it, so that the pointer can go on to the panel. The
// waiting tent comes back under a mouse, but isn't moved by a finger that's only choosing.
fn follow(event: PointerEvent) {
  if event.touch and not fingers.may_aim { return }
  if hand.is_choosing and piece_under(event) is some(piece) { choice.choose(piece) }
  if not (hand.is_choosing and event.touch) { actions.point_at(spot_under(event)) }
}

// A finger only aims or chooses, since it hides what's under it. The button does the rest.
fn press(event: PointerEvent) {
  if is_left_over(event) { return }
  if event.touch and not fingers.land(event) { return }
  follow(event)
  actions.single_out(spot_under(event))
  if event.touch { return }
  if event.button == 2 or event.ctrl { actions.rotate() } else if event.button == 0 { click(event) }
}

fn click(event: PointerEvent) {
  if hand.is_choosing {
    if piece_under(event) is none { return }
    @taking_click = event
  } else if aim.tent is not none and @taking_click is some(first) {
    // Taking up a piece frees its ground, where the rest of a double click would pitch a tent.
    if is_double_click(first, event) { return }
  }

  actions.confirm()
}

pub view FieldView() {
  live camp = play.current.camp

  <canvas
    id="field"
    role="application"
    tabindex="0"
    autofocus
    class.aiming={not hand.is_empty}
    aria-label="The field, with {@camp.site.tents.size.with_noun("tent", "tents")}"
    on.mount={
      fingers.watch()
      await animate(element)
    }
    on.keydown={keys.press(event, keys.field_commands)}
    on.pointerdown={press(event)}
    on.pointerenter={if not event.touch { actions.single_out(spot_under(event)) }}
    on.pointermove={follow(event)}
    on.pointercancel={fingers.cancel(event)}
    on.contextmenu={event.prevent_default()}
  ></canvas>
}
