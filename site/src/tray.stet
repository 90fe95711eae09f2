// The gear that's left, with a button to pick up each kind, and one to take a piece up again.
import icons { Icon }
import ./actions
import ./hand
import ./help { GearMark }
import ./play
import ./rules/gear { Kind }

table title(kind: Kind) -> Str {
  :stake     => "Stake"
  :board     => "Board"
  :windbreak => "Windbreak"
}

pub view GearTray() {
  <div class="tray" role="group" aria-label="Gear">
    for kind in Kind.all {
      left = play.current.gear_left(kind)
      <button
        aria-label="{title(kind)}: {left} left"
        aria-pressed={hand.holding == :piece(kind)}
        disabled={not play.current.can_place(kind)}
        on.click={actions.pick(kind)}
      >
        <b>{title(kind)}</b>
        <GearMark kind={kind}/>
        <small>"{left} left"</small>
      </button>
    }
    <button
      class="take-up"
      aria-pressed={hand.is_choosing}
      disabled={not play.current.can_take_up()}
      on.click={actions.start_or_stop_choosing()}
    >
      <b>"Take up"</b>
      <Icon name={icons.hand}/>
    </button>
  </div>
}
