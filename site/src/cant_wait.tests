// Ticking the types of fraud that can't wait. The numbered cases are the ticket's.
import test_tabs { BrowserTab, css, open_tab }
import ./file/fixtures { file_of, wait_csv }
import ./file_steps { mark, open_with, plan, tick, ticked }

with test_tabs

fn marks(tab: BrowserTab) -> List<Text?> {
  ["Burst", "Callback", "Credit", "Spend", "Velocity"].map(rule => mark(tab, rule))
}

test "case 1: each tick shortens the plan, and can be undone" {
  tab = open_with(wait_csv())
  tab.click("6 h")
  expect plan(tab) == ["Velocity", "Credit", "Burst", "Callback"]
  expect tab.has_text(css(".evidence"), "saves 2.0 h of review")
  expect tab.texts(css(".queue .muted")) == ["1.5 h", "1.0 h", "0.5 h"]
  tick(tab, "IRSF")
  expect plan(tab) == ["Credit", "Burst", "Callback"] and mark(tab, "Velocity") == "Needed"
  tick(tab, "Wangiri")
  expect plan(tab) == ["Credit", "Burst"] and mark(tab, "Callback") == "Needed as cover"
  expect ticked(tab) == ["IRSF", "Wangiri"]
  for _ in 0..2 { tab.click("Undo") }
  expect plan(tab) == ["Velocity", "Credit", "Burst", "Callback"] and ticked(tab).is_empty()
}

test "case 3: ticking every type is the same as accepting no delay, whatever is ticked then" {
  choices: List<(Text, List<Text>)> = [
    ("24 h", ["IRSF", "Subscription", "Wangiri"]),
    ("None", ["IRSF", "Subscription", "Wangiri"]),
    ("None", ["Subscription"]),
    ("None", []),
  ]
  (delay, types) = each(choices)
  tab = open_with(wait_csv())
  tab.click(delay)
  for name in types { tick(tab, name) }
  expect plan(tab) == ["Burst"] and ticked(tab) == types
  expect marks(tab) == ["Safe to retire", "Needed as cover", "Needed", "Needed", "Needed"]
}

test "while a type is ticked, an unreviewed case holds up the rule that sees it first" {
  tab = open_with(wait_csv() + "U1,Credit,0\nU1,Spend,1\n")
  tab.click("6 h")
  expect mark(tab, "Credit") == "Safe to retire"
  tick(tab, "IRSF")
  expect mark(tab, "Credit") == "Awaits review" and plan(tab) == ["Burst", "Callback"]
  tab.click("List 1 for Credit")
  expect tab.texts(css("tbody .link")) == ["Case U1"]
  tick(tab, "IRSF")
  expect mark(tab, "Credit") == "Safe to retire"
}

test "a file with no confirmed fraud has nothing to tick, and says so" {
  tab = open_with(file_of(["C1,Geo,7"]))
  expect tab.count(css("#cant-wait input")) == 0 and tab.has_text(css("#cant-wait"), "none to tick")
}
