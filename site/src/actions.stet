// What the player can do, whether by a button, a key or the pointer.
import ./aim
import ./outlook
import ./play
import ./rules/festival { FieldNumber }
import ./rules/gear { Kind }

// The arrows and Enter work only while the field has the focus.
pub fn focus_field() { Window.focus("field") }

// Picking the kind that's already in hand puts it back.
pub fn pick(kind: Kind) {
  if not play.current.can_place(kind) { return }
  if aim.held_kind == kind { aim.put_back() } else { aim.pick(kind) }
  focus_field()
}

pub fn start_or_stop_choosing() {
  if not play.current.can_take_up() { return }
  if aim.is_choosing { aim.put_back() } else { aim.start_choosing() }
  focus_field()
}

pub fn wake_up() {
  if play.make(:morning) { focus_field() }
}

pub fn start_weekend(field: FieldNumber) {
  play.start(field)
  aim.reset()
  outlook.look_at(0)
}
