import test_tabs { BrowserTab, css, open_tab, wait }
import ../sample/carrier { CarrierRule }
import ../sample/months
import ../words
import ./reckoning { backlog, cleared, cost, december, fired, frauds, hours_late, hurt_by, is_gone }
import ./steps { Planted, accepted, answer, evidence, flip, mark, open_with_choices, proposed, reason, rules_on, safety }

with test_tabs

fn retire_all(tab: BrowserTab) -> List<CarrierRule> {
  var off = List<CarrierRule>()
  while tab.is_visible("Retire it") {
    off.push(
      CarrierRule.all.first_where(rule => rule.label == proposed(tab)) else panic("no such rule")
    )
    answer(tab, "Retire it")
  }

  off
}

test "the first proposal gives its evidence, and the next one counts on it being taken" {
  tab = open_tab("/")
  cases = december()
  gone = cleared(cases).filter(case => is_gone(case, [:first_overseas]))
  suspects =
    cases.count(case => fired(case, :first_overseas) and case.verdict is not :false_alarm(_))
  expect proposed(tab) == "First call abroad"
  expect evidence(tab) == [
    "Ends {gone.size} false alarms, and saves {words.work(cost(gone))} of review.",
    "Other rules catch all {suspects} of its fraud and unreviewed cases, just as soon.",
  ]

  both_gone = cleared(cases).filter(case => is_gone(case, [:first_overseas, :night_calls]))
  expect tab.texts(css(".queue li"))[0]
    == "Night calls abroad {words.work(cost(both_gone) - cost(gone))}"
}

test "taking every proposal loses nothing, and delays nothing beyond what was allowed" {
  set_time_limit(120s)
  (button, allowed, retirements) = each(("None", 0, 10), ("6 h", 6, 14))
  tab = open_tab("/")
  tab.click(button)
  off = retire_all(tab)
  expect off.size == retirements and proposed(tab) == "No more can safely go"
  expect safety(tab) == "{retirements} off, and safe together"
  saved = cost(cleared(december()).filter(case => is_gone(case, off)))
  expect tab.texts(css(".finished b")) == ["{words.work(saved)} less"]
  for case in december() {
    if case.verdict is :false_alarm(_) { continue }
    expect not is_gone(case, off) and hours_late(case, off) <= allowed
  }
}

test "only one of two duplicates is marked safe, and switching the other off withdraws it" {
  tab = open_tab("/")
  expect mark(tab, "Text burst") == "Safe to retire"
  expect mark(tab, "Bulk sender") == "Needed as cover"
  expect tab.has_text(css(".queue"), "Text burst")
  flip(tab, "Bulk sender")
  expect mark(tab, "Text burst") == "Needed"
  expect not tab.has_text(css(".queue"), "Text burst")
}

test "keeping a duplicate proposes its twin, until it's reconsidered" {
  set_time_limit(120s)
  tab = open_tab("/")
  for _ in 0..7 { answer(tab, "Retire it") }
  expect proposed(tab) == "Swap, then code"
  expect tab.is_visible("“Vendor swap score” then has to stay, as its cover.")
  answer(tab, "Keep it")
  expect proposed(tab) == "Vendor swap score"
  tab.click("Reconsider Swap, then code")
  expect proposed(tab) == "Swap, then code"
}

test "a double click retires one rule" {
  tab = open_tab("/")
  tab.double_click("Retire it")
  wait(1s)
  expect rules_on(tab) == "39 of 40"
}

test "lowering the allowance makes an earlier retirement unsafe" {
  tab = open_tab("/")
  tab.click("2 h")
  flip(tab, "Unfamiliar login")
  expect safety(tab) == "1 off, and safe together"
  tab.click("None")
  expect safety(tab) == "1 off, and not safe"
}

test "a proposal that delays cases says how many" {
  set_time_limit(120s)
  tab = open_tab("/")
  tab.click("2 h")
  while proposed(tab) != "Unfamiliar login" { answer(tab, "Keep it") }
  suspects = (frauds(december()) + backlog(december())).filter(case => fired(case, :strange_login))
  delayed = suspects.count(case => hours_late(case, [:strange_login]) > 0)
  expect evidence(tab)[1]
    == "Other rules catch all {suspects.size} of its fraud and "
      + "unreviewed cases, {delayed} of them up to 2 h later."
}

test "a saved delay that isn't one of the usual four still shows" {
  tab = open_tab("/")
  tab.store(:local, "desk", `{"choices":{"off":["link_texts"],"allowance":500}}`)
  expect safety(tab) == "1 off, and safe together"
  expect tab.texts(css(".allowance button")) == ["None", "2 h", "6 h", "24 h", "500 h"]
  expect accepted(tab) == "500 h"
}

const account_rules: List<CarrierRule> = [:password_reset, :failed_pins, :strange_login]

// Opens December with a delay of 6 h, with these cases reviewed and all but these rules kept.
fn open_with_undecided(undecided: [CarrierRule], reviewed: [Int]) -> BrowserTab {
  kept = CarrierRule.all.filter(rule => not undecided.has(rule))
  open_with_choices(Planted { kept, allowance: 6, reviewed })
}

fn holding_up(rules: [CarrierRule]) -> List<Int> {
  rules.flat_map(rule => backlog(hurt_by(december(), [], [rule], 6))).map(case => case.id)
}

test "two rules that cover a proposal have to stay" {
  tab = open_with_undecided(account_rules, holding_up(account_rules))
  expect proposed(tab) == "Password reset"
  expect evidence(tab)[2] == "“Failed PINs” and “Unfamiliar login” then have to stay, as its cover."
}

test "each proposal names the rules that then have to stay, in words that agree with their number" {
  set_time_limit(120s)
  undecided = account_rules + [:address_change, :text_burst, :bulk_sender]
  reviewed = holding_up(undecided[..each(0, 3, 4)])
  tab = open_with_undecided(undecided, reviewed)
  cases = months.sample_for(:december).cases_after(reviewed)
  while tab.is_visible("Keep it") {
    next = undecided.first_where(rule => rule.label == proposed(tab)) else panic("it's undecided")
    covers = CarrierRule.all.filter(rule => {
      match mark(tab, rule.label) else "" {
        "Needed as cover" => not hurt_by(cases, [], [next, rule], 6).is_empty()
        "Awaits review" => not frauds(hurt_by(cases, [], [next, rule], 6)).is_empty()
        else => false
      }
    })

    expect evidence(tab)[2..] == match covers.size {
      0 => []
      1 => ["{words.names(covers.map(rule => rule.label))} then has to stay, as its cover."]
      else => ["{words.names(covers.map(rule => rule.label))} then have to stay, as its cover."]
    }

    answer(tab, "Keep it")
  }
}

test "the offer to review a rule's cases agrees with their number" {
  (left, counted, button) =
    each((1, "1 case", "Review that case"), (2, "2 cases", "Review those cases"))
  tab = open_with_undecided([:address_change], holding_up([:address_change])[left..])
  tab.click("Inspect Address change")
  expect reason(tab).contains("but {counted} that nobody has reviewed might.")
  expect tab.texts(css("#inspector .primary")) == [button]
}
