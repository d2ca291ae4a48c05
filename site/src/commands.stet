// What the keyboard can do anywhere on the page.
import widgets/shortcuts { Command }
import ./map/sketching
import ./state/desk
import ./state/playhead
import ./state/selection

pub type Action = play | older | younger | sketch | undo | redo | cancel

pub const undo = Command { id: Action.undo, label: "Undo", keys: "mod+z" }
pub const redo = Command { id: Action.redo, label: "Redo", keys: "mod+shift+z" }

pub const all: List<Command<Action>> = [
  Command { id: Action.play, label: "Play or pause", keys: "p" },
  Command { id: Action.older, label: "A step further back", keys: "," },
  Command { id: Action.younger, label: "A step toward today", keys: "." },
  Command { id: Action.sketch, label: "Sketch a land", keys: "s" },
  undo,
  redo,
  Command {
    id: Action.cancel,
    label: "Cancel a drag or a sketch, or select nothing",
    keys: "escape",
  },
]

pub fn run(command: Action) {
  match command {
    :play => playhead.toggle()
    :older => playhead.go_to(playhead.age + 1)
    :younger => playhead.go_to(playhead.age - 1)
    :sketch => sketching.start(:new_land)
    :undo => desk.step_back()
    :redo => desk.step_forward()
    :cancel => cancel()
  }
}

fn cancel() {
  if desk.is_dragging {
    desk.abandon_drag()
  } else if sketching.is_on {
    sketching.stop()
  } else {
    selection.clear()
  }
}
