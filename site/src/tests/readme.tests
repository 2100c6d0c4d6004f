// README.md has to be true of the page.
import test_tabs { css }
import ./steps { open_with_file }

with test_tabs

const readme: Str = embed "../../../README.md"

test "the example in README.md loads as it says" {
  (_, some(rest)) = readme.cut_text("```csv") else panic("it has an example")
  tab = open_with_file(rest.cut_text("```").0)
  expect tab.has_text(css("hgroup"), "has 12 alerts, 7 cases and 5 rules.")
}
