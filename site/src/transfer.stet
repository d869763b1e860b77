// Gets whole messages in and out, by files and the clipboard.
import browser
import widgets/toasts
import ./editor
import ./field
import ./sent { sent_text }

// Mail is seldom larger, and the browser has room to keep only a few times as much.
const largest_file = 1_000_000

pub fn start_with(text: Str) {
  if not editor.is_empty { toasts.show("Undo brings the last message back.") }
  editor.start_with(text)
  field.focus()
}

pub action open(files: List<File>) {
  restart if running

  file = files.first() else return
  if Files.size(file) > largest_file {
    toasts.show("That file is over 1 MB, which is too large for a message.", kind: :error)
  } else if await Files.read_text(file) is some(text) {
    start_with(text)
  } else {
    toasts.show("That file couldn’t be read as UTF-8 text.", kind: :error)
  }
}

fn text_to_send() -> Text { sent_text(editor.blocks, editor.laid_out) }

pub fn download() { Files.download(File([text_to_send()], "message.txt")) }

pub action copy_all() {
  skip if running

  if await Clipboard.write(text_to_send()) {
    toasts.show("Copied, and ready to paste into your mail.", kind: :success)
  } else {
    toasts.show("The browser wouldn’t copy it. Select the text and copy that.", kind: :error)
  }
}
