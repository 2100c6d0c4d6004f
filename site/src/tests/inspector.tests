import test_tabs { css, open_tab }
import ../model/cases { Case }
import ../sample/carrier { CarrierRule }
import ../words
import ./reckoning { backlog, cleared, cost, december, fired, frauds, hours_late, is_gone }
import ./steps { amounts, breakdown, flip, inspect_pair, reason, what_ifs }

with test_tabs

fn cases_of(rule: CarrierRule) -> List<Case> { december().filter(case => fired(case, rule)) }

test "a rule shows what it catches alone or first, and narrows the charts" {
  tab = open_tab("/")
  tab.click("Inspect ID mismatch")
  caught = cases_of(:id_mismatch)
  alone = frauds(caught).count(case => is_gone(case, [:id_mismatch]))
  first = frauds(caught).count(case => hours_late(case, [:id_mismatch]) > 0)
  counts = [
    alone,
    first,
    frauds(caught).size - alone - first,
    backlog(caught).size,
    cleared(caught).size,
  ]
  expect breakdown(tab) == counts.map(count => "{count}")
  expect reason(tab) == "Needed It's needed to catch {alone + first} cases of fraud in time."
  expect amounts(tab, "kind") == ["0", "0", "{frauds(caught).size}", "0", "0", "0", "0"]

  expect tab.is_focused(css("#inspector-title"))
  tab.press("escape")
  expect tab.is_visible("Retire it") and tab.count(css("#inspector")) == 0
  expect tab.is_focused("Inspect ID mismatch")
}

test "a duplicate catches nothing alone until its twin is off" {
  tab = open_tab("/")
  tab.click("Inspect Bulk sender")
  expect breakdown(tab)[0] == "0"
  expect reason(tab) == "Needed as cover It could go by itself, but not along with “Text burst”."
  flip(tab, "Text burst")
  alone = frauds(december()).count(case => is_gone(case, [:text_burst, :bulk_sender]))
  expect breakdown(tab)[0] == "{alone}"
}

test "a pair shows what's lost without either rule, and without both" {
  tab = open_tab("/")
  tab.click("Inspect Text burst")
  expect tab.texts(css(".partners button"))[0] == "Bulk sender {cases_of(:text_burst).size} cases"
  tab.click(css(".partners button:first-of-type"))
  expect breakdown(tab) == ["0", "{cases_of(:text_burst).size}", "0"]
  expect tab.is_visible("They fire on exactly the same cases.")

  pair = [CarrierRule.text_burst, :bulk_sender]
  gone = december().filter(case => is_gone(case, pair))
  delayed = (frauds(december()) + backlog(december())).count(case => hours_late(case, pair) > 0)
  expect what_ifs(tab) == [
    "Nothing is missed or delayed. Saves no review work.",
    "Nothing is missed or delayed. Saves no review work.",
    "Misses {frauds(gone).size} cases of fraud, worth ${cost(frauds(gone)).with_commas()}. "
      + "Drops {backlog(gone).size} unreviewed. Catches {delayed} later. "
      + "Ends {cleared(gone).size} false alarms, and saves {words.work(cost(cleared(gone)))} of review.",
  ]

  tab.click("Switch both off")
  expect tab.texts(css("#missed strong")) == ["{frauds(gone).size}"]
  tab.click("Undo")
  expect tab.texts(css("#rules-on strong")) == ["40"]
}

test "a cord opens its pair, and dims the others" {
  tab = open_tab("/")
  inspect_pair(tab, :thin_credit, :throwaway_email)
  both = cases_of(:thin_credit).count(case => fired(case, :throwaway_email))
  counts = [cases_of(:thin_credit).size - both, both, cases_of(:throwaway_email).size - both]
  expect breakdown(tab) == counts.map(count => "{count}")
  expect not tab.is_visible("They fire on exactly the same cases.")
  expect tab.is_visible("Between them, {counts.sum()} cases")
  expect tab.count(css(".cord:not(.dim)")) == 1
}

test "a what-if that drops only unreviewed cases is still marked as a loss" {
  tab = open_tab("/")
  inspect_pair(tab, :address_change, :strange_login)
  expect not tab.has_text(css("#inspector"), "Misses")
  expect tab.texts(css(".what-if.loses h3")) == ["Without just Address change", "Without both"]
}

test "what's lost without a rule or a pair reads the same once it's off" {
  tab = open_tab("/")
  tab.click("Inspect Chargeback")
  missed = frauds(december()).filter(case => is_gone(case, [:chargeback]))
  expect tab.has_text(
    css(".without"),
    "Misses {missed.size} cases of fraud, worth ${cost(missed).with_commas()}.",
  )
  without = what_ifs(tab)
  tab.click("Switch it off")
  expect what_ifs(tab) == without

  tab.click("Switch it back on")
  tab.click(css(".partners button:first-of-type"))
  before = what_ifs(tab)
  tab.click("Switch both off")
  expect what_ifs(tab) == before and tab.is_disabled("Switch both off")
}

test "with one duplicate off, the pair doesn't call it harmless to go without the other" {
  tab = open_tab("/")
  flip(tab, "Text burst")
  inspect_pair(tab, :text_burst, :bulk_sender)
  missed = frauds(december()).count(case => is_gone(case, [:text_burst, :bulk_sender]))
  row = tab.texts(css(".what-if")).first_where(text => text.contains("Bulk sender")) else ""
  expect row.contains("Misses {missed} cases of fraud")
  expect tab.is_visible("You've switched off “Text burst”.")
}
