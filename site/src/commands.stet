// The keyboard's shortcuts.
import widgets/shortcuts { Command }
import ./state/workshop

pub type Action = release | undo | redo | cancel

pub live all = [
  Command { id: Action.release, label: "Release the brake, or skip to the end", keys: "r" },
  Command { id: Action.undo, label: "Undo", keys: "mod+z" },
  Command { id: Action.redo, label: "Redo", keys: "mod+shift+z" },
  Command { id: Action.cancel, label: "Cancel a drag", keys: "escape" },
]

var listener = shortcuts.Listener()

pub fn press(event: KeyEvent) {
  action = @listener.press(event, @all) else return
  match action {
    :release => if not event.repeat { workshop.release_or_skip() }
    :undo => workshop.step_back()
    :redo => workshop.step_forward()
    :cancel => workshop.cancel_drag()
  }
}
