// A rule that awaits review may also be the cover for rules that are marked safe.
import test_tabs { BrowserTab, css, open_tab }
import ./file/fixtures { twins_csv }
import ./file_steps { mark, open_with, plan }

with test_tabs

fn cover_line(tab: BrowserTab) -> List<Text> { tab.texts(css(".evidence li"))[2..] }

fn reason_for(tab: BrowserTab, rule: Str) -> Text {
  tab.click("Inspect {rule}")
  reason = tab.texts(css(".reason"))[0]
  tab.click("Back to proposals")
  reason
}

fn as_cover_for(others: Str, waiting: Str = "1 case") -> Text {
  "Awaits review It's the cover for {others} in catching confirmed fraud, "
    + "and {waiting} that nobody has reviewed might need it too."
}

test "a twin that awaits review is named as the proposal's cover, and its inspector says so" {
  tab = open_with(twins_csv())
  expect plan(tab) == ["Burst"] and mark(tab, "Callback") == "Awaits review"
  expect cover_line(tab) == ["“Callback” then has to stay, as its cover."]
  expect tab.texts(css(".backlog button")) == ["Callback", "List 1"]
  expect reason_for(tab, "Callback") == as_cover_for("“Burst”")
}

test "a rule that's nobody's cover still says that no confirmed fraud needs it" {
  expect reason_for(open_tab("/"), "Over credit limit")
    == "Awaits review No confirmed fraud needs it, but 8 cases that nobody has reviewed might."
}

test "the cover for two rules together is named by the proposal only once one of them has gone" {
  tab = open_with(twins_csv() + "P1,Spend,0,fraud,IRSF,9000,")
  expect plan(tab) == ["Burst", "Spend"] and cover_line(tab).is_empty()
  expect reason_for(tab, "Callback") == as_cover_for("those marked safe")
  tab.click("Retire it")
  expect plan(tab) == ["Spend"]
    and cover_line(tab) == ["“Callback” then has to stay, as its cover."]
}

test "the inspector doesn't name just one rule, if keeping that one wouldn't free its cover" {
  rows = ["Callback", "Geo", "Spend"].map(rule => "P2,{rule},0,fraud,IRSF,5,\n")
  tab = open_with(twins_csv() + rows.join(""))
  expect plan(tab) == ["Burst", "Geo", "Spend"]
  expect reason_for(tab, "Callback") == as_cover_for("“Burst” and others marked safe")
}
