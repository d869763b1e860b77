// Everything that a button or a shortcut can do.
import widgets/shortcuts { Command, Keys }
import ./editor
import ./field

pub table Deed | label: Str | keys: Keys {
  undo         | "Undo"     | "mod+z"
  redo         | "Redo"     | "mod+shift+z"
}

pub live list = Deed.all
  .filter(deed => is_possible(deed))
  .map(deed => Command { id: deed, label: deed.label, keys: deed.keys })

pub fn is_possible(deed: Deed) -> Bool {
  match deed {
    :undo => editor.history.can_undo()
    :redo => editor.history.can_redo()
  }
}

pub fn run(deed: Deed) {
  match deed {
    :undo => editor.go_back()
    :redo => editor.go_forward()
  }

  field.focus()
}
