import test_tabs { css, open_tab }
import ./testing/logs { small_log }
import ./testing/visits { enter, tab_with }

with test_tabs

test "a log and its format outlast a reload, and stay in their own tab" {
  tab = tab_with(small_log)
  tab.click("Never")
  enter(tab, "Longest silence", "45")
  tab.reload()
  expect tab.value("Longest silence") == "45"
  expect tab.is_visible("12 events") and tab.is_visible("0 wraps")
  expect open_tab("/").is_visible("Motor controller sample")
}

test "a log that can't be kept still converts, and an earlier one doesn't come back in its place" {
  tab = tab_with(small_log)
  tab.set_storage_full(true)
  tab.paste(css("h1"), "{small_log}\n70 irq start")
  expect tab.is_visible("13 events")
  tab.reload()
  expect tab.is_visible("Motor controller sample")
}

const warning =
  "This log is too large to keep, so a reload will lose it. Formats can save its setup."

test "the page warns while the open log isn't kept" {
  tab = open_tab("/")
  expect not tab.is_visible(warning)
  tab.set_storage_full(true)
  tab.paste(css("h1"), small_log)
  expect tab.is_visible("12 events") and tab.is_visible(warning)
  tab.set_storage_full(false)
  tab.paste(css("h1"), "{small_log}\n70 irq start")
  expect tab.is_visible("13 events") and not tab.is_visible(warning)
}

type Change = paste | setting | undo

test "after any change, the page warns just when a reload would lose its work" {
  set_time_limit(120s)
  (change, was_full, is_full) = (each(Change.all), each(false, true), each(false, true))
  tab = tab_with(small_log)
  tab.set_storage_full(was_full)
  tab.paste(css("h1"), "1 a start\n5 a finish")
  tab.set_storage_full(is_full)
  match change {
    :paste => tab.paste(css("h1"), "1 a start\n9 a finish")
    :setting => enter(tab, "Longest silence", "3")
    :undo => tab.click("Undo")
  }

  (stages, has_warned) = (tab.texts(css(".stages dd")), tab.is_visible(warning))
  tab.reload()
  expect has_warned == is_full
  expect has_warned == (tab.texts(css(".stages dd")) != stages)
}
