// Keeps the worked example in README.md true.
import test_tabs
import ./testing/visits { downloaded, tab_with }

with test_tabs

const readme: Str = embed "../../README.md"

// What README.md has in its block of this kind.
fn block(kind: Str) -> Str {
  rest = readme.cut_text("```{kind}\n").1 else panic("README.md has no such block")
  rest.cut_text("```").0
}

test "the example's log has a wrap, an interruption and a loss, and is exported as shown" {
  tab = tab_with(block("log"))
  expect tab.value("Wraps at") == "65536" and tab.is_visible("1 wrap") and tab.is_visible("1 gap")
  expect downloaded(tab, "Jobs (CSV)").lines() == block("csv").lines()
}
