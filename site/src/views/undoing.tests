import test_tabs { BrowserTab, css, wait }
import ../testing/logs { small_log }
import ../testing/visits { save_format, tab_with, use_format }

with test_tabs

// The ways to replace the log, or much of its format, in one step.
type Replacement = paste | sample | file | dialog | revision | saved_format | separator

fn Replacement.make(self, tab: BrowserTab) {
  other_log = "1 a begin\n5 a end"
  match self {
    :paste => tab.paste(css("h1"), other_log)
    :sample => for target in ["Samples", "Dosing pump"] { tab.click(target) }
    :file => {
      tab.add_file("uart.txt", "text/plain", other_log.bytes)
      tab.drop_files(css("h1"), ["uart.txt"])
    }
    :dialog | :revision => {
      tab.click(if self is :dialog { "Paste a log" } else { "Edit log" })
      tab.type("Log text", other_log)
      tab.click(if self is :dialog { "Convert" } else { "Apply" })
    }
    :saved_format => use_format(tab, "Acme")
    :separator => tab.type("Split lines at", "Bars")
  }
}

// The log, its title and its format, as they're kept for a reload.
fn work_in(tab: BrowserTab) -> Text? { tab.stored(:session, "workspace") }

test "whatever replaces the log or its format can be undone, even after a stray paste" {
  set_time_limit(240s)
  tab = tab_with(small_log)
  save_format(tab, "Acme")
  tab.press("escape")
  tab.click("16-bit")
  wait(11s)
  original = work_in(tab)
  for replacement in Replacement.all {
    replacement.make(tab)
    replaced = work_in(tab)
    expect replaced != original
    tab.paste(css("h1"), "Dear support,\nplease see the log attached.")
    for earlier in [replaced, original] {
      tab.click("Undo")
      expect work_in(tab) == earlier
    }

    expect not tab.is_visible("Undo")
  }
}
