import test_tabs { css, open_tab }
import ../sample/carrier { CarrierRule }
import ../sample/months
import ./reckoning { backlog, cost, december, frauds, is_gone, waiting_in }
import ./steps { answer, flip, mark, safety, show, switch_off, warning }

with test_tabs

test "a rule that only unreviewed cases need isn't proposed, and turns out to catch fraud" {
  tab = open_tab("/")
  expect not tab.has_text(css(".queue"), "Over credit limit")
  ids = backlog(december()).filter(case => is_gone(case, [:over_limit])).map(case => case.id)
  found = frauds(months.sample_for(:december).cases_after(ids)).filter(case => ids.has(case.id))

  tab.click("Review {ids.size} for Over credit limit")
  worth = "${cost(found).with_commas()}"
  expect tab.is_visible(
    "Reviewed {ids.size} cases, and found fraud in {found.size}, worth {worth}."
  )
  expect mark(tab, "Over credit limit") == "Needed"
  expect tab.texts(css("#missed .figure, #unreviewed .figure"))
    == ["0 of {386 + found.size}", "0 of {220 - ids.size}"]
}

test "a rule is proposed once its cases are cleared, until the review is undone" {
  tab = open_tab("/")
  tab.click("Inspect Address change")
  answer(tab, "Review those cases")
  expect tab.texts(css(".reason .badge")) == ["Safe to retire"]
  tab.click("Undo")
  expect tab.texts(css(".reason .badge")) == ["Awaits review"]
}

test "dropping unreviewed cases is unsafe, though no confirmed fraud is missed" {
  tab = open_tab("/")
  flip(tab, "Over credit limit")
  expect tab.texts(css("#missed strong, #later strong")) == ["0", "0"]
  expect warning(tab) == "Bring back “Over credit limit”, and it's safe again."
}

test "making it safe brings back one duplicate, and leaves the harmless rule off" {
  tab = open_tab("/")
  off = [CarrierRule.text_burst, :bulk_sender, :thin_credit]
  switch_off(tab, off)
  lost = (frauds(december()) + backlog(december())).count(case => is_gone(case, off))
  expect warning(tab)
    == "You lose {lost} cases that no single retirement would have lost. "
      + "Bring back “Bulk sender”, and it's safe again."

  tab.click("Make it safe")
  expect tab.texts(css("#rules-on dd")) == ["38 of 40", "2 off, and safe together"]
  expect tab.count(css(".unsafe")) == 0
}

test "clearing the cases that a retired rule dropped makes it safe" {
  tab = open_tab("/")
  tab.click("Inspect Address change")
  tab.click("Review those cases")
  flip(tab, "Address change")
  expect safety(tab) == "1 off, and safe together"
}

test "reviews add up and outlast a change of month, and reveal nothing in another month" {
  tab = open_tab("/")
  answer(tab, "Review 9 for Address change")
  tab.click("Review 8 for Over credit limit")
  show(tab, "October's cases")
  expect tab.texts(css("#unreviewed .figure")) == ["0 of {waiting_in(:october).size}"]
  show(tab, "December's cases")
  expect tab.texts(css("#unreviewed .figure")) == ["0 of {220 - 9 - 8}"]
}
