import test_tabs { BrowserTab, open_tab }

pub fn open_empty() -> BrowserTab {
  tab = open_tab("/")
  tab.click("New message")
  tab
}

// Opens the page and pastes `text` in place of the example.
pub fn open_with(text: Str) -> BrowserTab {
  tab = open_tab("/")
  tab.press_in("Message", "ctrl+a")
  tab.paste("Message", text)
  tab
}

// Presses each key in turn, wherever the cursor is.
pub fn write(tab: BrowserTab, text: Str) {
  for char in text.chars {
    tab.press(match char {
      ' ' => "space"
      '\n' => "enter"
      else => "{char}"
    })
  }
}

pub fn press_times(tab: BrowserTab, key: Str, count: Int) {
  for _ in 0..count { tab.press(key) }
}

// Picks from the margin's menu, for the passage that the cursor is in.
pub fn choose(tab: BrowserTab, choice: Str) {
  tab.press("ctrl+.")
  tab.click(choice)
}
