// Which camper is singled out, to show their route and to speak at night. Nobody is while there's
// something in hand.
import ./hand
import ./play
import ./rules/geometry { Point }

// Where the player last pointed since their hand became empty.
pub var spot: Point? = none

// The number of the tent that's there.
pub live tent = if hand.is_empty and @spot is some(point) {
  play.current.camp.site.tents.find_where(it => it.outline.covers(point))
} else {
  none
}

task turn_off {
  run while not hand.is_empty

  @spot = none
}

pub fn shine_on(target: Point?) {
  if hand.is_empty { @spot = target }
}

// The middle of another tent, if there are any. `stride` is 1 for the one that was pitched next,
// and -1 for the one before.
pub fn next_spot(stride: Int) -> Point? {
  standing = play.current.camp.site.tents
  if standing.is_empty() { return none }
  standing[@tent.map(it => (it + stride).floor_mod(standing.size)) else 0].outline.center()
}
