import test_tabs { css }
import ../samples { Sample }
import ../testing/logs { log_around }
import ../testing/pasting { unfolded }
import ../testing/visits { enter, tab_with, table_rows }

with test_tabs

test "unknown words are mapped one by one" {
  tab = tab_with(Sample.pump.text)
  expect tab.is_visible("In step 2, say which words mean start, pause, resume and finish.")
  for (word, meaning) in [
    ("Anfang", "Start"), ("Ende", "Finish"), ("Warten", "Pause"), ("Weiter", "Resume"),
  ] {
    expect tab.is_visible("Ignore them")
    tab.type("Meaning of {word}", meaning)
  }

  expect not tab.is_visible("Ignore them")
  expect tab.is_visible("67 events") and tab.is_visible("1 gap")
}

test "an unmapped word counts as a lost event until it's ignored" {
  tab = tab_with("10 nav start\n12 adc sample\n15 adc sample\n20 nav finish")
  expect tab.texts(css(".word > span")) == ["start × 1", "sample × 2", "finish × 1"]
  expect tab.is_visible("0 complete")
  tab.click("Ignore them")
  expect tab.is_visible("1 complete") and tab.value("Meaning of sample") == "ignore"
  tab.type("Meaning of sample", "Not mapped")
  expect tab.is_visible("0 complete")
}

test "a customer's own phrase marks a gap" {
  tab = tab_with("10 nav start\n--- Puffer voll ---\n20 nav finish")
  expect tab.is_visible("0 gaps")
  enter(tab, "Phrases for a loss", "lost, puffer voll")
  expect tab.is_visible("1 gap") and tab.is_visible("0 complete")
}

test "a word is guessed to mean ready, or can be mapped to it" {
  tab = tab_with("0 nav activate\n2 nav start\n3 irq bereit\n5 nav finish")
  expect tab.value("Meaning of activate") == "ready" and tab.is_visible("1 gap")
  tab.type("Meaning of bereit", "Ready")
  expect tab.is_visible("4 events") and tab.is_visible("0 gaps") and tab.is_visible("1 job")
  tab.click("Lines")
  expect table_rows(tab)[2] == "3|3 irq bereit|Event: ready|3"
}

test "ignoring half of a task's name doesn't drop its events" {
  tab = tab_with(log_around("12 Tmr Svc start\n18 Tmr Svc finish"))
  tab.click("Ignore them")
  expect tab.value("Meaning of Svc") == "ignore" and tab.is_visible("1 gap")
  tab.click("Jobs")
  expect table_rows(tab)
    == ["nav #1|Incomplete: spans lost events|10|||", "irq #1|Complete|30|1|1|0"]
  tab.click("Gaps")
  expect table_rows(tab) == ["An event's line is damaged|2|10|20"]
  tab.click("Lines")
  expect table_rows(tab)[1] == "2|12 Tmr Svc start|Lost: damaged, with a mapped word out of place|"
}

test "an ignored line has its place among the sequence numbers, which may be hexadecimal" {
  log = "t=10 seq=0xFE task=nav ev=start / t=12 seq=0xFF task=adc ev=note / "
    + "t=15 seq=0x00 task=nav ev=finish / t=20 seq=0x01 task=nav ev=ready / "
    + "t=22 seq=0x02 task=nav ev=start / t=30 seq=0x04 task=nav ev=finish"
  tab = tab_with(unfolded(log))
  tab.click("Ignore them")
  tab.click("Jobs")
  expect table_rows(tab)
    == ["nav #1|Complete|10|5|5|0", "nav #2|Incomplete: spans lost events|22|||"]
  tab.click("Gaps")
  expect table_rows(tab) == ["The sequence numbers skip|6|22|30"]
}
