// Which piece the player has chosen to take up.
import ./hand
import ./play
import ./rules/gear { Piece }

// This is the piece itself, since Undo or another tab can change its number, or take it away.
var wanted: Piece? = none

// The chosen piece's number among those on the field.
pub live index = if hand.is_choosing and @wanted is some(it) {
  play.current.camp.site.gear.find(it)
} else {
  none
}

pub live piece = @index.map(it => play.current.camp.site.gear[it])

pub fn choose(take target: Piece?) { @wanted = target }

// `stride` is 1 for the piece that was placed next, and -1 for the one before.
pub fn choose_next(stride: Int) {
  placed = play.current.camp.site.gear
  @wanted = placed[@index.map(it => (it + stride).floor_mod(placed.size)) else 0]
}
