// What the page tests share.
import test_tabs { BrowserTab, css, open_tab }

pub fn tab_with(log: Str) -> BrowserTab {
  tab = open_tab("/")
  tab.paste(css("h1"), log)
  tab
}

pub fn set_longest_silence(tab: BrowserTab, typed: Str) {
  tab.type("Longest silence", typed)
  tab.press("enter")
}

pub fn set_rate(tab: BrowserTab, typed: Str) {
  tab.type("Ticks per second", typed)
  tab.press("enter")
}

pub fn set_deadline(tab: BrowserTab, task: Str, typed: Str) {
  tab.type("Deadline of {task}", typed)
  tab.press("enter")
}

// The rows of the table that's showing, with a bar between each two cells.
pub fn table_rows(tab: BrowserTab, within: Str = "") -> List<Text> {
  width = tab.count(css("{within} thead th"))
  cells = tab.texts(css("{within} tbody td:not([colspan])"))
  List.filled_by(cells.size / width, row => cells[row * width..(row + 1) * width].join("|"))
}
