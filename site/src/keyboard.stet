import widgets/shortcuts { Command }
import ./editor
import ./repairs
import ./table_view

pub type Action = fill_gap | merge | merge_all | add_row | undo | redo

pub const fill_keys = "alt+g"
pub const merge_keys = "alt+m"

pub const commands = [
  Command { id: Action.fill_gap, label: "Turn a gap into a row", keys: fill_keys },
  Command { id: Action.merge, label: "Merge two rows", keys: merge_keys },
  Command { id: Action.merge_all, label: "Merge all, and gather by outcome", keys: "alt+shift+m" },
  Command { id: Action.add_row, label: "Add an empty row", keys: "alt+r" },
  Command { id: Action.undo, label: "Undo", keys: "mod+z" },
  Command { id: Action.redo, label: "Redo", keys: "mod+shift+z" },
]

var listener = shortcuts.Listener()

pub fn press(key: KeyEvent) {
  // The cursor is nearly always in a cell, and a field's own Undo couldn't take back a merge.
  chosen = @listener.press(KeyEvent { ..key, in_text_field: false }, commands) else return
  match chosen {
    :fill_gap => repairs.fill_next()
    :merge => repairs.merge_next()
    :merge_all => repairs.merge_all()
    :add_row => table_view.add_row()
    :undo => editor.step_back()
    :redo => editor.step_forward()
  }
}
