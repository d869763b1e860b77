// Everything that a button or a shortcut can do.
import widgets/shortcuts { Command, Keys }
import ./editor
import ./field
import ./marks

pub table Deed | label: Str                | keys: Keys {
  undo         | "Undo"                    | "mod+z"
  redo         | "Redo"                    | "mod+shift+z"
  overrule     | "Overrule the guess here" | "mod+."
}

pub live list = Deed.all
  .filter(deed => is_possible(deed))
  .map(deed => Command { id: deed, label: deed.label, keys: deed.keys })

pub fn is_possible(deed: Deed) -> Bool {
  match deed {
    :undo => editor.history.can_undo()
    :redo => editor.history.can_redo()
    :overrule => not editor.draft.block().is_blank()
  }
}

pub fn run(deed: Deed) {
  match deed {
    :undo => editor.go_back()
    :redo => editor.go_forward()
    :overrule => return marks.open_at_cursor()
  }

  field.focus()
}
