// The keyboard's shortcuts.
import widgets/shortcuts { Command }
import ./editor
import ./hand { Tool }
import ./stage

pub type Action = pick_up(Tool) | pause | skip | follow | whole_city | undo | redo

pub const commands: List<Command<Action>> = [
  Command { id: Action.pick_up(:look), label: "Look", keys: "1" },
  Command { id: Action.pick_up(:ramp), label: "Draw ramps", keys: "2" },
  Command { id: Action.pick_up(:homes), label: "Paint homes", keys: "3" },
  Command { id: Action.pick_up(:jobs), label: "Paint jobs", keys: "4" },
  Command { id: Action.pick_up(:park), label: "Paint parks", keys: "5" },
  Command { id: Action.whole_city, label: "Show the whole city", keys: "0" },
  Command { id: Action.pause, label: "Pause or play", keys: "p" },
  Command { id: Action.skip, label: "Skip ahead", keys: "s" },
  Command { id: Action.follow, label: "Follow a driver", keys: "f" },
  Command { id: Action.undo, label: "Undo", keys: "mod+z" },
  Command { id: Action.redo, label: "Redo", keys: "mod+shift+z" },
]

var listener = shortcuts.Listener()

pub fn press(event: KeyEvent) {
  chosen = @listener.press(event, commands) else return
  match chosen {
    :pick_up(tool) => hand.pick_up(tool)
    :whole_city => hand.show_whole_city()
    :pause => stage.toggle_pause()
    :skip => stage.skip()
    :follow => stage.ask(:follow_anyone)
    :undo => editor.go_back()
    :redo => editor.go_forward()
  }
}
