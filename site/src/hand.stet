// What the player has in hand. That's the next camper's tent, unless they've turned to their gear.
import ./play
import ./rules/festival { Camper }
import ./rules/gear { Kind }

// `choosing` is choosing a piece to take up.
pub type Holding = nothing | tent(Camper) | piece(Kind) | choosing

// What the player has picked from the tray.
pub type Pick = place(Kind) | take_up

var picked: Pick? = none

pub live holding: Holding = match @picked {
  some(:place(kind)) if play.current.can_place(kind) => :piece(kind)
  some(:take_up) if play.current.can_take_up() => :choosing
  else => if play.current.queue().first() is some(next) { :tent(next) } else { :nothing }
}

pub live is_empty = @holding == :nothing
pub live is_choosing = @holding == :choosing
pub live has_picked = @picked is not none

// Night has fallen, or Undo or another tab has left no piece to place or to take up.
pub live has_lost_pick = @has_picked and @holding is :nothing | :tent(_)

pub fn pick(wanted: Pick) { @picked = wanted }

pub fn put_back() { @picked = none }
