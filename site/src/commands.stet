// Everything that a button or a shortcut can do.
import widgets/shortcuts { Command, Keys }
import ./editor
import ./field
import ./marks
import ./quoting { selected_span }
import ./transfer

pub table Deed | label: Str                | keys: Keys {
  undo         | "Undo"                    | "mod+z"
  redo         | "Redo"                    | "mod+shift+z"
  overrule     | "Overrule the guess here" | "mod+."
  quote        | "Quote"                   | "mod+]"
  unquote      | "Unquote"                 | "mod+["
  reply        | "Quote all to reply"      | ""
  trim         | "Trim quotation"          | "mod+/"
  clear        | "New message"             | ""
  download     | "Download as a text file" | "mod+s"
  copy_all     | "Copy the message"        | "mod+enter"
  compare      | "Before and after"        | ""
  palette      | "All commands"            | "mod+k"
}

pub type Overlay = comparison | palette

pub var overlay: Overlay? = none

pub fn show(next: Overlay?) { @overlay = next }

pub live list = Deed.all
  .filter(deed => is_possible(deed))
  .map(deed => Command { id: deed, label: deed.label, keys: deed.keys })

pub fn is_possible(deed: Deed) -> Bool {
  match deed {
    :undo => editor.history.can_undo()
    :redo => editor.history.can_redo()
    :overrule => not editor.draft.block().is_wordless()
    :reply | :clear | :download | :copy_all | :compare => not editor.is_empty
    :quote | :palette => true
    :unquote => has_quoted_selection()
    :trim => editor.can_trim
  }
}

fn has_quoted_selection() -> Bool {
  span = selected_span(editor.draft)
  editor.blocks[span.first..span.end].any(block => block.depth() > 0)
}

pub fn run(deed: Deed) {
  match deed {
    :undo => editor.go_back()
    :redo => editor.go_forward()
    :overrule => return marks.open_at_cursor()
    :quote => editor.requote(:deeper)
    :unquote => editor.requote(:shallower)
    :reply => editor.reply()
    :trim => editor.trim_quotation()
    :clear => transfer.start_with("")
    :download => transfer.download()
    :copy_all => transfer.copy_all()
    :compare => return show(:comparison)
    :palette => return show(:palette)
  }

  field.focus()
}
