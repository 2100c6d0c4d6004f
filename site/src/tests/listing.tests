// A file's unreviewed cases are listed, and never reviewed.
import test_tabs { css }
import ../file/fixtures { small }
import ./steps { cells, flip, listed_cases, load, open_small, open_with_file, pick, search, show, totals }

with test_tabs

test "the case that holds up a rule is listed, and nothing offers to review it" {
  tab = open_small()
  expect tab.texts(css(".backlog button")) == ["Geo", "List 1"]
  tab.click("List 1 for Geo")
  expect cells(tab) == ["Case C1", "Unreviewed", "–", "Geo", "7 h", "7 h", "On time"]
  tab.click("Case C1")
  expect tab.texts(css("dialog button")) == ["Close"]
}

test "the inspector lists just those cases, whatever was picked, until the filter is removed" {
  tab = open_with_file(small() + "C2,Geo,1\nC3,Geo,1\nC3,Velocity,1\n")
  tab.click("Case by case")
  search(tab, "Wangiri")
  pick(tab, "Wangiri")
  tab.click("Inspect Geo")
  before = totals(tab)
  tab.click("List 2")
  expect listed_cases(tab) == ["Case C1", "Case C2"] and totals(tab) == before

  flip(tab, "Geo")
  expect listed_cases(tab) == ["Case C1", "Case C2"]
  tab.click(each("Remove filter: Holding up Geo", "See the cases"))
  expect listed_cases(tab).size == 9
}

test "the list doesn't narrow a newer file's cases, or a month's" {
  tab = open_small()
  tab.click("List 1 for Geo")
  if each(true, false) { load(tab, small() + "A0,Geo,1") } else { show(tab, "December's cases") }

  expect listed_cases(tab).size >= 8 and tab.count(css(".picks .filter")) == 0
}
