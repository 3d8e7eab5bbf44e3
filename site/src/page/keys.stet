// The keyboard's shortcuts.
import shading { Vec2, vec2 }
import widgets/shortcuts { Command }
import ./editor
import ./hand { Tool }
import ./stage

pub type Action = pick_up(Tool) | pause | skip | follow | whole_city | undo | redo

pub const commands: List<Command<Action>> = [
  Command { id: Action.pick_up(:look), label: "Look", keys: "1" },
  Command { id: Action.pick_up(:ramp), label: "Draw ramps", keys: "2" },
  Command { id: Action.pick_up(:homes), label: "Paint homes", keys: "3" },
  Command { id: Action.pick_up(:jobs), label: "Paint jobs", keys: "4" },
  Command { id: Action.pick_up(:park), label: "Paint parks", keys: "5" },
  Command { id: Action.whole_city, label: "Show the whole city", keys: "0" },
  Command { id: Action.pause, label: "Pause or play", keys: "p" },
  Command { id: Action.skip, label: "Skip ahead", keys: "s" },
  Command { id: Action.follow, label: "Follow a driver", keys: "f" },
  Command { id: Action.undo, label: "Undo", keys: "mod+z" },
  Command { id: Action.redo, label: "Redo", keys: "mod+shift+z" },
]

var listener = shortcuts.Listener()

pub fn press(event: KeyEvent) {
  chosen = @listener.press(event, commands) else return
  match chosen {
    :pick_up(tool) => hand.pick_up(tool)
    :whole_city => hand.show_whole_city()
    :pause => stage.toggle_pause()
    :skip => stage.skip()
    :follow => stage.ask(:follow_anyone)
    :undo => editor.go_back()
    :redo => editor.go_forward()
  }
}

pub type PictureAction = step(Vec2) | use_tool | drop_ramp | zoom(F32)

// These only work while a picture has the focus, since the other controls have uses for them.
pub const picture_commands: List<Command<PictureAction>> = [
  Command { id: PictureAction.step(vec2(0, -1)), label: "Move the cursor up", keys: "up" },
  Command { id: PictureAction.step(vec2(0, 1)), label: "Move it down", keys: "down" },
  Command { id: PictureAction.step(vec2(-1, 0)), label: "Move it left", keys: "left" },
  Command { id: PictureAction.step(vec2(1, 0)), label: "Move it right", keys: "right" },
  Command {
    id: PictureAction.use_tool,
    label: "Use the tool, or begin or end a ramp",
    keys: "enter",
  },
  Command { id: PictureAction.drop_ramp, label: "Drop the ramp that's begun", keys: "escape" },
  Command { id: PictureAction.zoom(2), label: "Zoom in", keys: "plus" },
  Command { id: PictureAction.zoom(0.5), label: "Zoom out", keys: "-" },
]

// Many keyboards type plus with Shift, and an equals sign without it.
const other_pluses: List<Command<PictureAction>> = [
  Command { id: PictureAction.zoom(2), label: "Zoom in", keys: "shift+plus" },
  Command { id: PictureAction.zoom(2), label: "Zoom in", keys: "=" },
]

pub fn press_on_picture(event: KeyEvent) {
  chosen = @listener.press(event, picture_commands + other_pluses) else return
  match chosen {
    :step(heading) => hand.step_cursor(heading)
    :zoom(scale) => hand.zoom_on_cursor(scale)
    :drop_ramp => return hand.drop_ramp()

    // A click gives a picture the focus with no cursor, and nothing is drawn at one that's hidden.
    :use_tool => if hand.shows_cursor and not event.repeat { hand.use_at_cursor() }
  }

  hand.show_cursor()
}
