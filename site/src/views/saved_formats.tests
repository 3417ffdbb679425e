import test_tabs { BrowserTab, css, open_tab, wait }
import ../visits { small_log, tab_with }

with test_tabs

fn save_as(tab: BrowserTab, name: Str) {
  tab.click("Formats")
  expect tab.is_disabled("Save")
  tab.type("Name for this format", name)
  tab.click("Save")
}

test "a format that's saved in one tab can be used on a log in another" {
  save_as(tab_with(small_log), " Acme ")
  tab = tab_with("15 a start\n1 a finish")
  tab.click("Formats")
  tab.click("Use Acme")
  expect tab.is_visible("in 86 ticks")
}

test "deleting a format can be undone" {
  tab = open_tab("/")
  save_as(tab, "Acme")
  tab.click("Delete Acme")
  expect tab.count(css(".saved")) == 0
  tab.click("Undo")
  tab.reload()
  tab.click("Formats")
  expect tab.texts(css(".saved > span")) == ["Acme"]
}

test "saving over a format can be undone" {
  tab = open_tab("/")
  save_as(tab, "Acme")
  tab.reload()
  tab.click("Never")
  save_as(tab, "Acme")
  tab.click("Undo")
  tab.reload()
  tab.click("Formats")
  tab.click("Use Acme")
  expect tab.value("Wraps at") == "65536"
}
