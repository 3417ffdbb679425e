import test_tabs { css }
import ../testing/logs { small_log }
import ../testing/visits { enter, tab_with }

with test_tabs

test read_number {
  "1000"                 => 1000
  "65,536"               => 65_536
  "2,5"                  => none
  "2.500"                => none
  "99999999999999999999" => none
}

test "a refused number says what's wanted, and the setting stays" {
  (label, kept, refused, wanted) = each(
    ("Wraps at", "2", "1", "2 or more, or leave it blank"),
    ("Longest silence", "1", "0", "1 or more, or leave it blank"),
    ("Slack, in ticks", "0", "", "0 or more"),
  )
  tab = tab_with(small_log)
  for typed in ["1,000", kept] { enter(tab, label, typed) }

  for typed in [refused, "-1", "2.5", "soon"] {
    expect tab.count(css("[data-kind=error]")) == 0
    enter(tab, label, typed)
    expect tab.is_visible("{label}: type a whole number, {wanted}.") and tab.value(label) == kept
    tab.click(css("[data-kind=error] button"))
  }
}
