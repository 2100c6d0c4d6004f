// Reviewing or listing the unreviewed cases that hold up a rule.
import test_tabs { css, open_tab }
import ../file/fixtures { small }
import ../sample/months
import ./reckoning { backlog, cost, december, frauds, holding_up, is_gone, waiting_in }
import ./steps {
  answer, cells, flip, keeping_all_but, listed_cases, load, mark, open_small, open_with_choices,
  open_with_file, pick, reason, safety, search, show, totals,
}

with test_tabs

test "a rule that only unreviewed cases need isn't proposed, and turns out to catch fraud" {
  tab = open_tab("/")
  expect not tab.has_text(css(".queue"), "Over credit limit")
  ids = backlog(december()).filter(case => is_gone(case, [:over_limit])).map(case => case.id)
  found = frauds(months.sample_for(:december).cases_after(ids)).filter(case => ids.has(case.id))

  tab.click("Review {ids.size} for Over credit limit")
  worth = "${cost(found).with_commas()}"
  expect tab.is_visible(
    "Reviewed {ids.size} cases, and found fraud in {found.size}, worth {worth}."
  )
  expect mark(tab, "Over credit limit") == "Needed"
  expect tab.texts(css("#missed .figure, #unreviewed .figure"))
    == ["0 of {386 + found.size}", "0 of {220 - ids.size}"]
}

test "a rule is proposed once its cases are cleared, until the review is undone" {
  tab = open_tab("/")
  tab.click("Inspect Address change")
  answer(tab, "Review those cases")
  expect tab.texts(css(".reason .badge")) == ["Safe to retire"]
  tab.click("Undo")
  expect tab.texts(css(".reason .badge")) == ["Awaits review"]
}

test "clearing the cases that a retired rule dropped makes it safe" {
  tab = open_tab("/")
  tab.click("Inspect Address change")
  tab.click("Review those cases")
  flip(tab, "Address change")
  expect safety(tab) == "1 off, and safe together"
}

test "reviews add up and outlast a change of month, and reveal nothing in another month" {
  tab = open_tab("/")
  answer(tab, "Review 9 for Address change")
  tab.click("Review 8 for Over credit limit")
  show(tab, "October's cases")
  expect tab.texts(css("#unreviewed .figure")) == ["0 of {waiting_in(:october).size}"]
  show(tab, "December's cases")
  expect tab.texts(css("#unreviewed .figure")) == ["0 of {220 - 9 - 8}"]
}

test "the offer to review a rule's cases agrees with their number" {
  (left, counted, button) =
    each((1, "1 case", "Review that case"), (2, "2 cases", "Review those cases"))
  tab = open_with_choices(
    keeping_all_but([:address_change], holding_up([:address_change], 6)[left..])
  )
  tab.click("Inspect Address change")
  expect reason(tab).contains("but {counted} that nobody has reviewed might.")
  expect tab.texts(css("#inspector .primary")) == [button]
}

// A file's unreviewed cases are listed, and never reviewed.

test "the case that holds up a rule is listed, and nothing offers to review it" {
  tab = open_small()
  expect tab.texts(css(".backlog button")) == ["Geo", "List 1"]
  tab.click("List 1 for Geo")
  expect cells(tab) == ["Case C1", "Unreviewed", "–", "Geo", "7 h", "7 h", "On time"]
  tab.click("Case C1")
  expect tab.texts(css("dialog button")) == ["Close"]
}

test "the inspector lists just those cases, whatever was picked, until the filter is removed" {
  tab = open_with_file(small() + "C2,Geo,1\nC3,Geo,1\nC3,Velocity,1\n")
  tab.click("Case by case")
  search(tab, "Wangiri")
  pick(tab, "Wangiri")
  tab.click("Inspect Geo")
  before = totals(tab)
  tab.click("List 2")
  expect listed_cases(tab) == ["Case C1", "Case C2"] and totals(tab) == before

  flip(tab, "Geo")
  expect listed_cases(tab) == ["Case C1", "Case C2"]
  tab.click(each("Remove filter: Holding up Geo", "See the cases"))
  expect listed_cases(tab).size == 9
}

test "the list doesn't narrow a newer file's cases, or a month's" {
  tab = open_small()
  tab.click("List 1 for Geo")
  if each(true, false) { load(tab, small() + "A0,Geo,1") } else { show(tab, "December's cases") }

  expect listed_cases(tab).size >= 8 and tab.count(css(".picks .filter")) == 0
}
