// Playing by keyboard.
import widgets/shortcuts { Command, Listener }
import ./actions
import ./play
import ./rules/gear { Kind }
import ./rules/grid { Heading }

pub type Action =
  | nudge(Heading)
  | rotate
  | confirm
  | pick(Kind)
  | take_up
  | put_back
  | pass_time
  | undo

// These work only while the field has the focus, since elsewhere they scroll or press a button.
pub const field_commands: List<Command<Action>> = [
  Command { id: Action.nudge(:north), label: "Move up", keys: "up" },
  Command { id: Action.nudge(:south), label: "Move down", keys: "down" },
  Command { id: Action.nudge(:west), label: "Move left", keys: "left" },
  Command { id: Action.nudge(:east), label: "Move right", keys: "right" },
  Command { id: Action.confirm, label: "Pitch, place or take up", keys: "enter" },
]

pub const page_commands: List<Command<Action>> = [
  Command { id: Action.rotate, label: "Rotate", keys: "r" },
  Command { id: Action.pick(:stake), label: "Pick up a stake", keys: "s" },
  Command { id: Action.pick(:board), label: "Pick up a board", keys: "b" },
  Command { id: Action.pick(:windbreak), label: "Pick up a windbreak", keys: "w" },
  Command { id: Action.take_up, label: "Choose a piece to take up", keys: "t" },
  Command { id: Action.put_back, label: "Put it back, or cancel", keys: "escape" },
  Command { id: Action.pass_time, label: "Night, or morning", keys: "n" },
  Command { id: Action.undo, label: "Undo", keys: "mod+z" },
]

var listener = Listener()

pub fn press(event: KeyEvent, commands: [Command<Action>]) {
  chosen = @listener.press(event, commands) else return
  if event.repeat and chosen is not :nudge(_) { return }
  match chosen {
    :nudge(heading) => actions.nudge(heading)
    :rotate => actions.rotate()
    :confirm => actions.confirm()
    :pick(kind) => actions.pick(kind)
    :take_up => actions.start_or_stop_choosing()
    :put_back => actions.put_back()
    :pass_time => if not play.make(:nightfall) { actions.wake_up() }
    :undo => play.undo()
  }
}
