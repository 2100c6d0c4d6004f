// A tab that's frozen, or in the back/forward cache, doesn't hear what another tab saves.
import test_tabs { css, open_tab, role }

with test_tabs

test "a tab that missed another's save doesn't erase it" {
  tab = open_tab("/")
  theirs = `{"month":"december","choices":{"off":["text_burst"],"kept":["port_out"],"allowance":0},`
    + `"reviewed":[30033]}`
  tab.store(:local, "desk", theirs, is_heard: false)
  tab.click("2 h")
  expect tab.stored(:local, "desk") == theirs.replace(`"allowance":0`, `"allowance":2`)
  expect tab.texts(css("#rules-on .figure, #unreviewed .figure")) == ["39 of 40", "0 of 219"]
}
