// Playing by keyboard.
import widgets/shortcuts { Command, Listener }
import ./aim
import ./nightfall
import ./play
import ./rules/grid { Heading }

pub type Action = nudge(Heading) | rotate | pitch | pass_time | undo

// These work only while the field has the focus, since elsewhere they scroll or press a button.
pub const field_commands: List<Command<Action>> = [
  Command { id: Action.nudge(:north), label: "Move up", keys: "up" },
  Command { id: Action.nudge(:south), label: "Move down", keys: "down" },
  Command { id: Action.nudge(:west), label: "Move left", keys: "left" },
  Command { id: Action.nudge(:east), label: "Move right", keys: "right" },
  Command { id: Action.pitch, label: "Pitch", keys: "enter" },
]

pub const page_commands: List<Command<Action>> = [
  Command { id: Action.rotate, label: "Rotate", keys: "r" },
  Command { id: Action.pass_time, label: "Night, or morning", keys: "n" },
  Command { id: Action.undo, label: "Undo", keys: "mod+z" },
]

var listener = Listener()

pub fn press(event: KeyEvent, commands: [Command<Action>]) {
  chosen = @listener.press(event, commands) else return
  if event.repeat and chosen is not :nudge(_) { return }
  match chosen {
    :nudge(heading) => aim.nudge(heading)
    :rotate => aim.turn()
    :pitch => aim.pitch()
    :pass_time => if not play.make(:nightfall) { nightfall.wake_up() }
    :undo => play.undo()
  }
}
