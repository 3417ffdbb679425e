// What the page tests share.
import test_tabs { BrowserTab, css, open_tab }

// The counter wraps at 100, so the ticks run from 60 to 260. The first nav job takes 50 ticks: it's
// interrupted for 6, paused for 20, and runs for 24. The second spans a loss. The third takes 30.
pub const small_log = """
  boot v1
  60 nav start
  70 irq start
  76 irq finish
  80 nav pause
  0 nav resume
  10 nav finish
  40 nav start
  50 irq start
  60 irq finish
  3 events lost
  90 nav finish
  30 nav start
  60 nav finish
  """

pub fn tab_with(log: Str) -> BrowserTab {
  tab = open_tab("/")
  tab.paste(css("h1"), log)
  tab
}

pub fn set_longest_silence(tab: BrowserTab, typed: Str) {
  tab.type("Longest silence", typed)
  tab.press("enter")
}

pub fn set_rate(tab: BrowserTab, typed: Str) {
  tab.type("Ticks per second", typed)
  tab.press("enter")
}

pub fn set_deadline(tab: BrowserTab, task: Str, typed: Str) {
  tab.type("Deadline of {task}", typed)
  tab.press("enter")
}

// The rows of the table that's showing, with a bar between each two cells.
pub fn table_rows(tab: BrowserTab, within: Str = "") -> List<Text> {
  width = tab.count(css("{within} thead th"))
  cells = tab.texts(css("{within} tbody td:not([colspan])"))
  List.filled_by(cells.size / width, row => cells[row * width..(row + 1) * width].join("|"))
}
