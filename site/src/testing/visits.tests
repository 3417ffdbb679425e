// The steps that the page tests share.
import test_tabs { BrowserTab, css, open_tab }

pub fn tab_with(log: Str) -> BrowserTab {
  tab = open_tab("/")
  tab.paste(css("h1"), log)
  tab
}

// Types in a field and presses Enter, since a setting only changes then.
pub fn enter(tab: BrowserTab, label: Str, typed: Str) {
  tab.type(label, typed)
  tab.press("enter")
}

// This leaves the list of formats open.
pub fn save_format(tab: BrowserTab, name: Str) {
  tab.click("Formats")
  expect tab.is_disabled("Save")
  tab.type("Name for this format", name)
  tab.click("Save")
}

pub fn use_format(tab: BrowserTab, name: Str) {
  tab.click("Formats")
  tab.click("Use {name}")
}

fn choose_export(tab: BrowserTab, item: Str) {
  tab.click("Export")
  tab.click(item)
}

// The text of the one file that this item of the Export menu downloads.
pub fn downloaded(tab: BrowserTab, item: Str) -> Text {
  earlier = tab.downloads().size
  choose_export(tab, item)
  expect tab.downloads().size == earlier + 1
  tab.downloads()[earlier].text()
}

pub fn copied_jobs(tab: BrowserTab) -> Text {
  choose_export(tab, "Copy the jobs")
  tab.copied() else panic("nothing was copied")
}

// The rows of the table that's showing, with a bar between each two cells.
pub fn table_rows(tab: BrowserTab, within: Str = "") -> List<Text> {
  width = tab.count(css("{within} thead th"))
  cells = tab.texts(css("{within} tbody td:not([colspan])"))
  List.filled_by(cells.size / width, row => cells[row * width..(row + 1) * width].join("|"))
}
