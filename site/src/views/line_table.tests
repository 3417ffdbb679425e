import test_tabs { css }
import ../testing/pasting { unfolded }
import ../testing/sheets { rows_of }
import ../testing/visits { copied_jobs, enter, tab_with }

with test_tabs

test "where two rules fit a line, the first one wins" {
  cases = [
    ("t=0 task=nav ev=start", "Event: start"),
    ("t=1 task=nav ev=finish", "Event: finish"),
    ("t=2 task=nav ev=note", "Ignored"),
    ("t=3 task=overflow_isr ev=note", "Lost: reported"),
    ("t=4 task=nav ev=note t=5 start", "Lost: damaged, with a second time"),
    ("t=6 task=nav ev=start t=7 dropped", "Lost: reported"),
    ("t=8 task=overflow_isr ev=start t=9", "Lost: damaged, with a second time"),
    ("t=10 task= ev=start t=11", "Lost: damaged, with a second time"),
    ("t=12 task= ev=start finish", "Lost: unreadable task"),
    ("start", "Lost: unreadable time"),
  ]
  tab = tab_with(cases.map(case => case.0).join("\n"))
  tab.click("Ignore them")
  tab.click("Lines")
  expect tab.texts(css("tbody td:nth-child(3)")) == cases.map(case => "{case.1}")
}

test "each tick stays with its own line, among lines that tell no time" {
  log = "boot / 90 nav ready / 95 nav start / hello / 5 adc note / 8 nav finish / 3 events lost / "
    + "40 irq start / 42 irq finish"
  tab = tab_with(unfolded(log))
  enter(tab, "Wraps at", "100")
  tab.click("Ignore them")
  tab.click("Lines")
  expect tab.texts(css("tbody td:nth-child(4)")).join(",") == ",90,95,,105,108,,140,142"
  expect tab.texts(css(".step-limit"))
    == ["A step of over 49 ticks is a gap. The longest step believed is 32 ticks, to line 8."]
  expect rows_of(copied_jobs(tab)).map(row => row.text("task,running,response"))
    == ["nav,13,18", "irq,2,"]
}
