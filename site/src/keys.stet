// The keyboard's shortcuts.
import widgets/shortcuts { Command }

import ./drawing
import ./player
import ./studio

pub type Shortcut = play | previous | next | undo | redo | cancel

pub const commands: List<Command<Shortcut>> = [
  Command { id: :play, label: "Play or stop", keys: "space" },
  Command { id: :previous, label: "Step back a frame", keys: "left" },
  Command { id: :next, label: "Step forward a frame", keys: "right" },
  Command { id: :undo, label: "Undo", keys: "mod+z" },
  Command { id: :redo, label: "Redo", keys: "mod+shift+z" },
  Command { id: :cancel, label: "Give up a stroke", keys: "escape" },
]

var listener = shortcuts.Listener()

pub fn press(event: KeyEvent) {
  if belongs_to_a_control(event.key) { return }
  shortcut = @listener.press(event, commands) else return
  match shortcut {
    :play => player.toggle()
    :previous => player.show(player.frame - 1)
    :next => player.show(player.frame + 1)
    :undo => studio.undo_step()
    :redo => studio.redo_step()
    :cancel => drawing.cancel()
  }
}

// A text field keeps Undo and Redo for itself, but with nothing typed it has no use for them.
pub fn press_in_idle_field(event: KeyEvent) {
  if event.ctrl or event.meta { press(KeyEvent { ..event, in_text_field: false }) }
}

// Space still presses the button that has the focus, and the arrows still move a slider.
fn belongs_to_a_control(key: Str) -> Bool {
  owner = match key {
    " " => "button:focus, [type=checkbox]:focus"
    "ArrowLeft" | "ArrowRight" => "[type=range]:focus"
    else => return false
  }

  not Window.find(owner, "type").is_empty()
}
