// What the player can do, whether by a button, a key or the pointer. An action goes by what's in
// hand, and keeps the aim, the choice and the spotlight in step.
import ./aim { Aim }
import ./choice
import ./hand
import ./outlook
import ./play
import ./rules/festival { FieldNumber }
import ./rules/game { Move }
import ./rules/gear { Kind, Piece }
import ./rules/geometry { Point }
import ./rules/grid { Heading }
import ./spotlight

// All that pointing at the field can change.
pub type Bookmark { aim: Aim, chosen: Piece?, singled_out: Point? }

// The arrows and Enter work only while the field has the focus.
pub fn focus_field() { Window.focus("field") }

// A mouse that only stirs where it left the last tent singles out nobody.
pub fn point_at(target: Point) {
  if spotlight.spot is not none or not aim.is_in_same_cell(target) { spotlight.shine_on(target) }
  aim.follow(target)
}

// With nothing in hand, this singles out the camper at the target, even if the aim was there
// already. The aim goes too, so the next tent starts from there.
pub fn single_out(target: Point) {
  if not hand.is_empty { return }
  spotlight.shine_on(target)
  aim.jump_to(target)
}

pub fn nudge(heading: Heading) {
  stride = heading.dx + heading.dy
  match hand.holding {
    :tent(_) | :piece(_) => aim.nudge(heading)
    :choosing => choice.choose_next(stride)
    :nothing => if spotlight.next_spot(stride) is some(target) { single_out(target) }
  }
}

pub fn rotate() {
  match hand.holding {
    :tent(_) => aim.turn_tent()
    :piece(_) => aim.turn_piece()
    :choosing => {}
    // This turns the next tent, and counts as pointing at wherever the aim is.
    :nothing => {
      aim.turn_tent()
      single_out(aim.spot)
    }
  }
}

// Makes the move that's being tried out.
pub fn confirm() {
  if outlook.trial is not :fits(_, _) { return }
  move = choice.index.map(it => Move.take_up(it))
    else aim.placing.map(it => Move.place(it))
    else Move.pitch(aim.placement)
  if play.make(move) { let_go() }
}

// Picking the kind that's already in hand puts it back.
pub fn pick(kind: Kind) {
  if not play.current.can_place(kind) { return }
  if hand.holding == :piece(kind) { let_go() } else { hand.pick(:place(kind)) }
  focus_field()
}

pub fn start_or_stop_choosing() {
  if not play.current.can_take_up() { return }
  choice.choose(none)
  if hand.is_choosing { let_go() } else { hand.pick(:take_up) }
  focus_field()
}

// Puts back the piece that's held, or stops choosing one.
pub fn put_back() {
  if hand.has_picked { let_go() }
}

// A pick that's been lost is put back for good, so neither the morning nor Undo brings it to hand.
task put_back_lost_pick {
  run while hand.has_lost_pick

  put_back()
}

fn let_go() {
  hand.put_back()
  aim.settle()
}

pub fn bookmark() -> Bookmark {
  Bookmark { aim: aim.current(), chosen: choice.piece, singled_out: spotlight.spot }
}

pub fn go_back(earlier: Bookmark) {
  aim.restore(earlier.aim)
  choice.choose(earlier.chosen)
  spotlight.shine_on(earlier.singled_out)

  // If a key has emptied the hand meanwhile, going back to an aim counts as pointing at it.
  if earlier.aim.has_moved { single_out(earlier.aim.spot) }
}

pub fn wake_up() {
  if play.make(:morning) { focus_field() }
}

pub fn start_weekend(field: FieldNumber) {
  play.start(field)
  hand.put_back()
  aim.reset()
  outlook.look_at(0)
}
