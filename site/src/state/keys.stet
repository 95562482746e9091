// The keyboard's shortcuts.
import widgets/shortcuts { Command }

import ../plan/ticks { per_second }
import ./editing
import ./playback
import ./studio

pub type Shortcut = play | earlier | later | flash | cover | remove | undo | redo | escape

pub const commands: List<Command<Shortcut>> = [
  Command { id: :play, label: "Play or pause", keys: "k" },
  Command { id: :earlier, label: "Back a second", keys: "j" },
  Command { id: :later, label: "Forward a second", keys: "l" },
  Command { id: :flash, label: "Flash at the playhead", keys: "f" },
  Command { id: :cover, label: "Cover at the playhead", keys: "c" },
  Command { id: :remove, label: "Remove what's selected", keys: "delete" },
  Command { id: :undo, label: "Undo a change", keys: "mod+z" },
  Command { id: :redo, label: "Redo a change", keys: "mod+shift+z" },
  Command { id: :escape, label: "Cancel or deselect", keys: "escape" },
]

var listener = shortcuts.Listener()

pub fn press(event: KeyEvent) {
  match (@listener.press(event, commands) else second_key(event) else return) {
    :play => playback.play_or_pause()
    :earlier => playback.seek(playback.playhead - per_second)
    :later => playback.seek(playback.playhead + per_second)
    :flash => editing.add_flash()
    :cover => editing.add_cover()
    :remove => editing.remove_selected()
    :undo => studio.step_back()
    :redo => studio.step_forward()
    :escape => if studio.gesture is none { studio.select(none) } else { studio.cancel() }
  }
}

// Space plays unless a control has the focus, and a Mac's Delete key is Backspace.
fn second_key(event: KeyEvent) -> Shortcut? {
  shortcut: Shortcut = match event.key {
    " " if event.target_is_self => :play
    "Backspace" if not event.in_text_field => :remove
    else => return none
  }

  event.prevent_default()
  shortcut
}
