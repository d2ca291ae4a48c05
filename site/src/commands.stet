// What the keyboard can do anywhere on the page.
import widgets/shortcuts { Command }
import ./state/desk
import ./state/playhead
import ./state/selection

pub type Action = play | older | younger | undo | redo | cancel

pub const all: List<Command<Action>> = [
  Command { id: Action.play, label: "Play or pause", keys: "p" },
  Command { id: Action.older, label: "A step further back", keys: "," },
  Command { id: Action.younger, label: "A step toward today", keys: "." },
  Command { id: Action.undo, label: "Undo", keys: "mod+z" },
  Command { id: Action.redo, label: "Redo", keys: "mod+shift+z" },
  Command { id: Action.cancel, label: "Cancel a drag, or select nothing", keys: "escape" },
]

pub fn run(command: Action) {
  match command {
    :play => playhead.toggle()
    :older => playhead.go_to(playhead.age + 1)
    :younger => playhead.go_to(playhead.age - 1)
    :undo => desk.step_back()
    :redo => desk.step_forward()
    :cancel => if desk.is_dragging { desk.abandon_drag() } else { selection.clear() }
  }
}
