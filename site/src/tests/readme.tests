// The walk through the page in README.md has to run as it's written.
import test_tabs { BrowserTab, css, open_tab }
import ./steps { answer, flip, load, proposed, retired, tick }

with test_tabs

const readme: Str = embed "../../../README.md"

fn expect_both_say(tab: BrowserTab, quotes: [Str]) {
  unwrapped = readme.words().list().join(" ")
  for quote in quotes {
    expect unwrapped.contains("\"{quote}\"") and tab.has_text(css("main"), quote)
  }
}

test "the example in README.md goes as it says" {
  (_, some(rest)) = readme.cut_text("```csv") else panic("it has an example")
  tab = open_tab("/")
  load(tab, rest.cut_text("```").0, name: "alerts.csv")
  expect_both_say(tab, ["9 alerts, 7 cases and 5 rules", "saves 1.0 h of review"])
  expect proposed(tab) == "Burst" and tab.is_visible("“Callback” then has to stay, as its cover.")
  answer(tab, "Retire it")
  expect_both_say(tab, ["No more can safely go"])

  flip(tab, "Callback")
  expect_both_say(tab, ["$400 in losses", "Too much is switched off"])
  tab.click("Make it safe")
  expect retired(tab) == ["Burst"]

  tab.click("List 1 for Geo")
  expect_both_say(tab, ["Held up by unreviewed cases", "List 1", "Case U1"])

  tab.click("6 h")
  expect proposed(tab) == "Velocity"
  tick(tab, "IRSF")
  expect proposed(tab) == "No more can safely go"
  tick(tab, "IRSF")
  answer(tab, "Retire it")
  expect_both_say(tab, ["2 off, and safe together", "3.0 h of work saved"])
}
