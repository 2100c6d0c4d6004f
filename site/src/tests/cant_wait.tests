// Ticking the types of fraud that can't wait. The numbered cases are the ticket's.
import test_tabs { BrowserTab, css }
import ../file/fixtures { file_of, wait_csv }
import ./steps {
  flip, listed_cases, mark, open_with_file, plan, reason, retired, tick, ticked, totals, warning,
}

with test_tabs

fn marks(tab: BrowserTab) -> List<Text?> {
  ["Burst", "Callback", "Credit", "Spend", "Velocity"].map(rule => mark(tab, rule))
}

test "case 1: each tick shortens the plan, and can be undone" {
  tab = open_with_file(wait_csv())
  tab.click("6 h")
  expect plan(tab) == ["Velocity", "Credit", "Burst", "Callback"]
  expect tab.has_text(css(".evidence"), "saves 2.0 h of review")
  expect tab.texts(css(".queue .muted")) == ["1.5 h", "1.0 h", "0.5 h"]
  tick(tab, "IRSF")
  expect plan(tab) == ["Credit", "Burst", "Callback"] and mark(tab, "Velocity") == "Needed"
  tick(tab, "Wangiri")
  expect plan(tab) == ["Credit", "Burst"] and mark(tab, "Callback") == "Needed as cover"
  expect ticked(tab) == ["IRSF", "Wangiri"]
  for _ in 0..2 { tab.click("Undo") }
  expect plan(tab) == ["Velocity", "Credit", "Burst", "Callback"] and ticked(tab).is_empty()
}

test "case 2: a tick makes the switches unsafe, but moves none and changes no figure" {
  tab = open_with_file(wait_csv())
  tab.click("6 h")
  for rule in ["Velocity", "Credit"] { flip(tab, rule) }
  figures: List<Text> = [
    "0 of 4: $0 in losses",
    "2 of 4: Up to 5 h later",
    "0 of 0: Any could be fraud",
    "2 of 4: 3.5 h of work saved",
  ]
  expect totals(tab) == ["3 of 5: 2 off, and safe together"] + figures
  tick(tab, "IRSF")
  expect totals(tab) == ["3 of 5: 2 off, and not safe"] + figures
  expect warning(tab)
    == "1 fraud that can't wait is caught later. Bring back “Velocity”, and it's safe again."
  tab.click("Make it safe")
  expect retired(tab) == ["Credit"] and tab.count(css(".unsafe")) == 0
}

test "the warning counts late frauds of ticked types, and unreviewed cases apart, if a delay is accepted" {
  tab = open_with_file(
    wait_csv() + "P3,Credit,0,fraud,IRSF,5\nU1,Velocity,0\nU1,Spend,1\nU2,Credit,0\n"
  )
  for rule in ["Velocity", "Credit"] { flip(tab, rule) }
  tick(tab, "IRSF")
  way_back = "Bring back “Velocity” and “Credit”, and it's safe again."
  expect warning(tab) == way_back

  // P3 and U2 are dropped, which isn't being late.
  tab.click("2 h")
  unreviewed = "1 unreviewed case is seen later, and could be of a ticked type."
  expect warning(tab) == "1 fraud that can't wait is caught later. {unreviewed} {way_back}"
  tick(tab, "Subscription")
  expect warning(tab) == "2 frauds that can't wait are caught later. {unreviewed} {way_back}"
  for name in ["Wangiri", "IRSF", "Subscription"] { tick(tab, name) }
  expect warning(tab) == "{unreviewed} {way_back}"
  tick(tab, "Wangiri")
  expect warning(tab) == way_back
}

test "case 3: ticking every type is the same as accepting no delay, whatever is ticked then" {
  choices: List<(Text, List<Text>)> = [
    ("24 h", ["IRSF", "Subscription", "Wangiri"]),
    ("None", ["IRSF", "Subscription", "Wangiri"]),
    ("None", ["Subscription"]),
    ("None", []),
  ]
  (delay, types) = each(choices)
  tab = open_with_file(wait_csv())
  tab.click(delay)
  for name in types { tick(tab, name) }
  expect plan(tab) == ["Burst"] and ticked(tab) == types
  expect marks(tab) == ["Safe to retire", "Needed as cover", "Needed", "Needed", "Needed"]
}

test "while a type is ticked, an unreviewed case holds up the rule that sees it first" {
  tab = open_with_file(wait_csv() + "U1,Credit,0\nU1,Spend,1\n")
  tab.click("6 h")
  expect mark(tab, "Credit") == "Safe to retire"
  tick(tab, "IRSF")
  expect mark(tab, "Credit") == "Awaits review" and plan(tab) == ["Burst", "Callback"]
  tab.click("List 1 for Credit")
  expect listed_cases(tab) == ["Case U1"]
  tick(tab, "IRSF")
  expect mark(tab, "Credit") == "Safe to retire"
}

test "the ticked types stay in sight while a rule is inspected" {
  tab = open_with_file(wait_csv())
  tab.click("Inspect Velocity")
  expect not tab.is_visible(css("#ticked-types"))
  tab.click("Back to proposals")
  for name in ["Wangiri", "IRSF"] { tick(tab, name) }
  tab.click("6 h")
  tab.click("Inspect Velocity")
  expect tab.texts(css("#ticked-types")) == ["Can't wait: “IRSF” and “Wangiri”"]
  expect reason(tab).contains("It's needed to catch 1 case of fraud in time.")
}

test "a file with no confirmed fraud has nothing to tick, and says so" {
  tab = open_with_file(file_of(["C1,Geo,7"]))
  expect tab.count(css("#cant-wait input")) == 0 and tab.has_text(css("#cant-wait"), "none to tick")
}
