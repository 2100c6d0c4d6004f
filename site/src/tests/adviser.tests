// The proposals, the accepted delay and the warning that too much is switched off.
import test_tabs { BrowserTab, css, open_tab, wait }
import ../sample/carrier { CarrierRule }
import ../words
import ./reckoning { backlog, cleared, cost, december, fired, frauds, hours_late, is_gone }
import ./steps {
  accepted, answer, evidence, flip, mark, proposed, rules_on, safety, switch_off, warning,
}

with test_tabs

fn retire_all(tab: BrowserTab) -> List<CarrierRule> {
  var off = List<CarrierRule>()
  while tab.is_visible("Retire it") {
    off.push(
      CarrierRule.all.first_where(rule => rule.label == proposed(tab)) else panic("no such rule")
    )
    answer(tab, "Retire it")
  }

  off
}

test "the first proposal gives its evidence, and the next one counts on it being taken" {
  tab = open_tab("/")
  cases = december()
  gone = cleared(cases).filter(case => is_gone(case, [:first_overseas]))
  suspects =
    cases.count(case => fired(case, :first_overseas) and case.verdict is not :false_alarm(_))
  expect proposed(tab) == "First call abroad"
  expect evidence(tab) == [
    "Ends {gone.size} false alarms, and saves {words.work(cost(gone))} of review.",
    "Other rules catch all {suspects} of its fraud and unreviewed cases, just as soon.",
  ]

  both_gone = cleared(cases).filter(case => is_gone(case, [:first_overseas, :night_calls]))
  expect tab.texts(css(".queue li"))[0]
    == "Night calls abroad {words.work(cost(both_gone) - cost(gone))}"
}

test "taking every proposal loses nothing, and delays nothing beyond what was allowed" {
  set_time_limit(120s)
  (button, allowed, retirements) = each(("None", 0, 10), ("6 h", 6, 14))
  tab = open_tab("/")
  tab.click(button)
  off = retire_all(tab)
  expect off.size == retirements and proposed(tab) == "No more can safely go"
  expect safety(tab) == "{retirements} off, and safe together"
  saved = cost(cleared(december()).filter(case => is_gone(case, off)))
  expect tab.texts(css(".finished b")) == ["{words.work(saved)} less"]
  for case in december() {
    if case.verdict is :false_alarm(_) { continue }
    expect not is_gone(case, off) and hours_late(case, off) <= allowed
  }
}

test "only one of two duplicates is marked safe, and switching the other off withdraws it" {
  tab = open_tab("/")
  expect mark(tab, "Text burst") == "Safe to retire"
  expect mark(tab, "Bulk sender") == "Needed as cover"
  expect tab.has_text(css(".queue"), "Text burst")
  flip(tab, "Bulk sender")
  expect mark(tab, "Text burst") == "Needed"
  expect not tab.has_text(css(".queue"), "Text burst")
}

test "keeping a duplicate proposes its twin, until it's reconsidered" {
  set_time_limit(120s)
  tab = open_tab("/")
  for _ in 0..7 { answer(tab, "Retire it") }
  expect proposed(tab) == "Swap, then code"
  expect tab.is_visible("“Vendor swap score” then has to stay, as its cover.")
  answer(tab, "Keep it")
  expect proposed(tab) == "Vendor swap score"
  tab.click("Reconsider Swap, then code")
  expect proposed(tab) == "Swap, then code"
}

test "a double click retires one rule" {
  tab = open_tab("/")
  tab.double_click("Retire it")
  wait(1s)
  expect rules_on(tab) == "39 of 40"
}

test "a double click keeps one rule or reviews one rule's cases, and neither holds up the other" {
  tab = open_tab("/")
  tab.double_click("Keep it")
  tab.double_click("Review 9 for Address change")
  wait(1s)
  expect tab.texts(css(".kept .rule-link")) == ["First call abroad"]
    and proposed(tab) == "New handset"
  expect tab.texts(css("#unreviewed .figure")) == ["0 of 211"]
}

test "lowering the allowance makes an earlier retirement unsafe" {
  tab = open_tab("/")
  tab.click("2 h")
  flip(tab, "Unfamiliar login")
  expect safety(tab) == "1 off, and safe together"
  tab.click("None")
  expect safety(tab) == "1 off, and not safe"
}

test "a proposal that delays cases says how many" {
  set_time_limit(120s)
  tab = open_tab("/")
  tab.click("2 h")
  while proposed(tab) != "Unfamiliar login" { answer(tab, "Keep it") }
  suspects = (frauds(december()) + backlog(december())).filter(case => fired(case, :strange_login))
  delayed = suspects.count(case => hours_late(case, [:strange_login]) > 0)
  expect evidence(tab)[1]
    == "Other rules catch all {suspects.size} of its fraud and "
      + "unreviewed cases, {delayed} of them up to 2 h later."
}

test "a saved delay that isn't one of the usual four still shows" {
  tab = open_tab("/")
  tab.store(:local, "desk", `{"choices":{"off":["link_texts"],"allowance":500}}`)
  expect safety(tab) == "1 off, and safe together"
  expect tab.texts(css(".allowance button")) == ["None", "2 h", "6 h", "24 h", "500 h"]
  expect accepted(tab) == "500 h"
}

test "dropping unreviewed cases is unsafe, though no confirmed fraud is missed" {
  tab = open_tab("/")
  flip(tab, "Over credit limit")
  expect tab.texts(css("#missed strong, #later strong")) == ["0", "0"]
  expect warning(tab) == "Bring back “Over credit limit”, and it's safe again."
}

test "making it safe brings back one duplicate, and leaves the harmless rule off" {
  tab = open_tab("/")
  off = [CarrierRule.text_burst, :bulk_sender, :thin_credit]
  switch_off(tab, off)
  lost = (frauds(december()) + backlog(december())).count(case => is_gone(case, off))
  expect warning(tab)
    == "You lose {lost} cases that no single retirement would have lost. "
      + "Bring back “Bulk sender”, and it's safe again."

  tab.click("Make it safe")
  expect tab.texts(css("#rules-on dd")) == ["38 of 40", "2 off, and safe together"]
  expect tab.count(css(".unsafe")) == 0
}
