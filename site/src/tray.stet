// The gear that's left, with a button to pick up each kind, and one to take a piece up again.
import icons { Icon }
import ./aim
import ./help { GearMark }
import ./play
import ./rules/gear { Kind }

table title(kind: Kind) -> Str {
  :stake     => "Stake"
  :board     => "Board"
  :windbreak => "Windbreak"
}

// The field takes the focus, so that the arrow keys move whatever is in hand.
pub fn pick(kind: Kind) {
  if not play.current.can_place(kind) { return }
  aim.pick(kind)
  Window.focus("field")
}

pub fn take_up() {
  if not play.current.can_take_up() { return }
  aim.start_or_stop_choosing()
  Window.focus("field")
}

pub view GearTray() {
  <div class="tray" role="group" aria-label="Gear">
    for kind in Kind.all {
      left = play.current.gear_left(kind)
      <button
        aria-label="{title(kind)}: {left} left"
        aria-pressed={aim.held_kind == kind}
        disabled={not play.current.can_place(kind)}
        on.click={pick(kind)}
      >
        <b>{title(kind)}</b>
        <GearMark kind={kind}/>
        <small>"{left} left"</small>
      </button>
    }
    <button
      class="take-up"
      aria-pressed={aim.is_choosing}
      disabled={not play.current.can_take_up()}
      on.click={take_up()}
    >
      <b>"Take up"</b>
      <Icon name={icons.hand}/>
    </button>
  </div>
}
