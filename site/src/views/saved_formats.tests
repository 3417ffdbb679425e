import test_tabs { css, open_tab }
import ../testing/logs { silent_log, small_log }
import ../testing/visits { enter, save_format, tab_with, use_format }

with test_tabs

test "a format that's saved in one tab can be used on a log in another" {
  first_tab = tab_with(small_log)
  enter(first_tab, "Longest silence", "90")
  save_format(first_tab, " Acme ")
  tab = tab_with("15 a start\n1 a finish")
  use_format(tab, "Acme")
  expect tab.is_visible("in 86 ticks")
}

test "deleting a format can be undone" {
  tab = open_tab("/")
  save_format(tab, "Acme")
  tab.click("Delete Acme")
  expect tab.count(css(".saved")) == 0
  tab.click("Undo")
  tab.reload()
  tab.click("Formats")
  expect tab.texts(css(".saved > span")) == ["Acme"]
}

test "saving over a format can be undone" {
  tab = open_tab("/")
  save_format(tab, "Acme")
  tab.reload()
  tab.click("Never")
  save_format(tab, "Acme")
  tab.click("Undo")
  tab.reload()
  use_format(tab, "Acme")
  expect tab.value("Wraps at") == "65536"
}

test "a saved format keeps its longest silence" {
  first_tab = tab_with(silent_log)
  enter(first_tab, "Longest silence", "100")
  save_format(first_tab, "Acme")
  tab = tab_with(silent_log)
  expect tab.is_visible("3 complete")
  use_format(tab, "Acme")
  expect tab.value("Longest silence") == "100" and tab.is_visible("1 complete")
}

test "a saved format keeps its rate" {
  tab = tab_with(small_log)
  enter(tab, "Ticks per second", "1000")
  save_format(tab, "Acme")
  tab.press("escape")
  tab.paste(css("h1"), "0 a start\n9 a finish")
  expect tab.value("Ticks per second") == ""
  use_format(tab, "Acme")
  expect tab.value("Ticks per second") == "1000"
}

test "an older format or log opens with the longest silence, the deadlines and the rate blank" {
  format = `{"separator":"punctuation","loss_phrases":"lost","notation":"decimal","period":1000,`
    + `"marks":[["time",{"position":0}],["event",{"position":2}],["task",{"position":1}]],`
    + `"words":{"start":"start","finish":"finish"},"counts_down":false,"sequence_is_hex":false,`
    + `"tasks_migrate":true,"slack":0,"resumes_unpaused":false}`
  tab = open_tab("/")
  tab.store(:local, "formats", `{"formats":{"Acme":` + format + "}}")
  tab.store(
    :session,
    "workspace",
    `{"title":"Old","log":"0 a start\n9 a finish","format":` + format + "}",
  )
  tab.reload()
  expect tab.is_visible("in 9 ticks") and tab.value("Longest silence") == ""
  expect tab.value("Deadline of a") == "" and tab.value("Ticks per second") == ""
  enter(tab, "Longest silence", "5")
  enter(tab, "Deadline of a", "5")
  enter(tab, "Ticks per second", "5")
  use_format(tab, "Acme")
  expect tab.value("Wraps at") == "1000" and tab.value("Longest silence") == ""
  expect tab.value("Deadline of a") == "" and tab.value("Ticks per second") == ""
}
