import widgets/shortcuts { Command }
import ./console
import ./help
import ./trains

pub type Action = toggle_clock | take_suggestion | undo | help

pub const commands: List<Command<Action>> = [
  Command { id: :toggle_clock, label: "Run or pause", keys: "r" },
  Command { id: :take_suggestion, label: "Send the open train as suggested", keys: "s" },
  Command { id: :undo, label: "Undo", keys: "mod+z" },
  Command { id: :help, label: "How it works", keys: "?" },
]

var listener = shortcuts.Listener()

pub fn press(key: KeyEvent) {
  pressed = @listener.press(key, commands) else return
  match pressed {
    :toggle_clock => console.toggle_clock()
    :take_suggestion => trains.take_suggestion()
    :undo => console.undo_order()
    :help => help.open()
  }
}
