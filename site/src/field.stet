// The textarea that takes the typing. It lies over the sheet, and its own text is transparent, so
// the browser does the cursor, the selection and the input methods, and the sheet does the colors.
import browser
import widgets/shortcuts
import ./editor
import ./transfer

const field_id = "message"

// While an input method is composing a word, the field has to be left as the browser has it.
pub var composition: Text? = none

// The selection from before the edit that's under way.
var selection = (0, 0)

pub view Field() {
  <textarea
    id={field_id}
    aria-label="Message"
    placeholder="Write here, or paste a ragged thread or a log."
    autofocus
    wrap="off"
    spellcheck="false"
    autocapitalize="off"
    value={@composition else editor.laid_out.text}
    on.mount={document.on_selectionchange(_ => read_selection())}
    on.keydown={undo_keys(event)}
    on.beforeinput={before_input(event)}
    on.input={take_input(event, value)}
    on.compositionend={finish_composing()}
    on.copy={note_copy(event)}
    on.cut={note_copy(event)}
    on.drop={open_dropped(event)}
    on.dragstart.prevent={}
  ></textarea>

  // This stands in for the cursor while the focus is elsewhere, and is what gets scrolled to.
  <span
    id="cursor"
    style.--cursor-row="{editor.cursor_place.row}"
    style.--cursor-column="{editor.cursor_place.column}"
  ></span>
}

fn field() -> HTMLTextAreaElement? {
  document.get_element_by_id(field_id)?.as<HTMLTextAreaElement>()
}

// The browser's own Undo knows nothing of rewrapping, so the editor's takes its place.
fn undo_keys(event: KeyEvent) {
  match shortcuts.keys_of(event) else "" {
    "mod+z" => editor.go_back()
    "mod+shift+z" | "mod+y" => editor.go_forward()
    else => return
  }

  event.prevent_default()
  event.stop_propagation()
}

fn before_input(event: TextEvent) {
  if event.input_type.starts_with("history") {
    event.prevent_default()
    if event.input_type == "historyUndo" { editor.go_back() } else { editor.go_forward() }
  }

  if @composition is none and event.selection is some(latest) { @selection = latest }
}

fn note_copy(event: TextEvent) {
  read_selection()
  if @composition is none and event.selection is some((from, to)) { editor.note_copy(from, to) }
}

// A dropped file is opened. Dropped text is ignored, and never comes as input.
fn open_dropped(event: TextEvent) {
  if event.files.is_empty() { return }
  event.prevent_default()
  transfer.open(event.files)
}

fn take_input(event: TextEvent, text: Str) {
  if event.is_composing {
    @composition = text
    return
  }

  @composition = none
  editor.take_input(text, @selection, event.selection?.1 else text.size, event.input_type)
}

fn finish_composing() {
  text = @composition.take() else return
  element = field() else return
  editor.take_input(text, @selection, to_bytes(text, element.selection_end), "insertText")
}

fn read_selection() {
  element = field() else return
  text = editor.laid_out.text
  if @composition is not none or element.value != text { return }
  (start, end) = (to_bytes(text, element.selection_start), to_bytes(text, element.selection_end))
  @selection = (start, end)
  if element.selection_direction == :backward {
    editor.select(end, start)
  } else {
    editor.select(start, end)
  }
}

// Giving a textarea new text puts its cursor at the end, so it has to be put back.
task write_selection {
  restart on editor.revision

  // A word that's half composed belongs to the old text, and would bring that back.
  @composition = none
  await next_draw()
  element = field() else return
  layout = editor.laid_out
  anchor = to_units(layout.text, layout.position(editor.draft.anchor))
  caret = to_units(layout.text, layout.position(editor.draft.caret))
  element.set_selection_range(
    min(anchor, caret),
    max(anchor, caret),
    direction: if caret < anchor { :backward } else { :forward },
  )
  if editor.is_at_cursor { Window.scroll_into_view("cursor") }
}

// This waits for any menu or dialog to close. `Window.focus` would also scroll to the cursor.
pub action focus() {
  restart if running

  await next_draw()
  if field() is some(element) { element.focus(prevent_scroll: true) }
}

// The browser counts in UTF-16 units, and Stet counts in bytes.
fn to_bytes(text: Str, units: Int) -> Size { String.slice(text, 0, units).size }

fn to_units(text: Str, bytes: Int) -> Int { text.first_bytes(bytes).utf16_size() }
