// What the proposal and the inspector say about the rules that have to stay as cover.
import test_tabs { BrowserTab, css, open_tab }
import ../file/fixtures { file_of, twins_csv }
import ../file/pattern
import ../model/cases { Case, Hours }
import ../model/examples { Few }
import ../model/rules { Rule }
import ../sample/carrier { CarrierFraud, CarrierRule }
import ../sample/months
import ../words
import ./reckoning { backlog, frauds, holding_up, hurt_by }
import ./steps {
  answer, evidence, keeping_all_but, mark, open_with_choices, open_with_file, plan, proposed,
  reason, reopen_with_file, switch_off, tick,
}

with test_tabs

fn cover_line(tab: BrowserTab) -> List<Text> { evidence(tab)[2..] }

fn reason_for(tab: BrowserTab, rule: Str) -> Text {
  tab.click("Inspect {rule}")
  said = reason(tab)
  tab.click("Back to proposals")
  said
}

fn as_cover_for(others: Str, waiting: Str = "1 case") -> Text {
  "Awaits review It's the cover for {others} in catching confirmed fraud, "
    + "and {waiting} that nobody has reviewed might need it too."
}

const account_rules: List<CarrierRule> = [:password_reset, :failed_pins, :strange_login]

test "two rules that cover a proposal have to stay" {
  tab = open_with_choices(keeping_all_but(account_rules, holding_up(account_rules, 6)))
  expect proposed(tab) == "Password reset"
  expect evidence(tab)[2] == "“Failed PINs” and “Unfamiliar login” then have to stay, as its cover."
}

test "each proposal names the rules that then have to stay, in words that agree with their number" {
  set_time_limit(120s)
  undecided = account_rules + [:address_change, :text_burst, :bulk_sender]
  reviewed = holding_up(undecided[..each(0, 3, 4)], 6)
  tab = open_with_choices(keeping_all_but(undecided, reviewed))
  cases = months.sample_for(:december).cases_after(reviewed)
  while tab.is_visible("Keep it") {
    next = undecided.first_where(rule => rule.label == proposed(tab)) else panic("it's undecided")
    covers = CarrierRule.all.filter(rule => {
      match mark(tab, rule.label) else "" {
        "Needed as cover" => not hurt_by(cases, [], [next, rule], 6).is_empty()
        "Awaits review" => not frauds(hurt_by(cases, [], [next, rule], 6)).is_empty()
        else => false
      }
    })

    expect cover_line(tab) == match covers.size {
      0 => []
      1 => ["{words.names(covers.map(rule => rule.label))} then has to stay, as its cover."]
      else => ["{words.names(covers.map(rule => rule.label))} then have to stay, as its cover."]
    }

    answer(tab, "Keep it")
  }
}

test "a twin that awaits review is named as the proposal's cover, and its inspector says so" {
  tab = open_with_file(twins_csv())
  expect plan(tab) == ["Burst"] and mark(tab, "Callback") == "Awaits review"
  expect cover_line(tab) == ["“Callback” then has to stay, as its cover."]
  expect tab.texts(css(".backlog button")) == ["Callback", "List 1"]
  expect reason_for(tab, "Callback") == as_cover_for("“Burst”")
}

test "a rule that's nobody's cover still says that no confirmed fraud needs it" {
  expect reason_for(open_tab("/"), "Over credit limit")
    == "Awaits review No confirmed fraud needs it, but 8 cases that nobody has reviewed might."
}

test "the cover for two rules together is named by the proposal only once one of them has gone" {
  tab = open_with_file(twins_csv() + "P1,Spend,0,fraud,IRSF,9000,")
  expect plan(tab) == ["Burst", "Spend"] and cover_line(tab).is_empty()
  expect reason_for(tab, "Callback") == as_cover_for("those marked safe")
  tab.click("Retire it")
  expect plan(tab) == ["Spend"]
    and cover_line(tab) == ["“Callback” then has to stay, as its cover."]
}

test "the inspector doesn't name just one rule, if keeping that one wouldn't free its cover" {
  rows = ["Callback", "Geo", "Spend"].map(rule => "P2,{rule},0,fraud,IRSF,5,\n")
  tab = open_with_file(twins_csv() + rows.join(""))
  expect plan(tab) == ["Burst", "Geo", "Spend"]
  expect reason_for(tab, "Callback") == as_cover_for("“Burst” and others marked safe")
}

test "the third of three duplicates is cover for the other two together, and then for the last" {
  tab = open_with_file(
    file_of(["Burst", "Callback", "Spend"].map(rule => "P1,{rule},0,fraud,IRSF,5,"))
  )
  expect plan(tab) == ["Burst", "Callback"] and cover_line(tab).is_empty()
  expect reason_for(tab, "Spend")
    == "Needed as cover It could go by itself, but not along with those marked safe."
  answer(tab, "Retire it")
  expect proposed(tab) == "Callback"
  expect cover_line(tab) == ["“Spend” then has to stay, as its cover."]
  expect reason_for(tab, "Spend")
    == "Needed as cover It could go by itself, but not along with “Callback”."
}

test "a rule that's needed as cover names one rule, even if it covers others together too" {
  rows = ["P1,Burst", "P1,Zone", "P2,Callback", "P2,Spend", "P2,Zone"]
  tab = open_with_file(file_of(rows.map(row => "{row},0,fraud,IRSF,5,")))
  expect plan(tab) == ["Burst", "Callback", "Spend"]
  expect reason_for(tab, "Zone")
    == "Needed as cover It could go by itself, but not along with “Burst”."
}

test "a proposal names covers of both kinds, and keeping it frees the one that no review holds up" {
  tab = open_with_file(twins_csv() + "P2,Burst,0,fraud,IRSF,500,\nP2,Spend,0,fraud,IRSF,500,\n")
  expect proposed(tab) == "Burst"
  expect cover_line(tab) == ["“Callback” and “Spend” then have to stay, as its cover."]
  expect mark(tab, "Callback") == "Awaits review" and mark(tab, "Spend") == "Needed as cover"
  answer(tab, "Keep it")
  expect proposed(tab) == "Spend" and cover_line(tab).is_empty()
}

// Each fraud has several of the four rules, so that few are needed by themselves.
type Rules = List<Few> where 2 <= it.size <= 3
data Fraud { rules: Rules, hours: [Few; 3] }
type Frauds = List<Fraud> where 1 <= it.size <= 3

fn cases_with(confirmed: [Fraud], waiting: [Few], shared: (Few, Few)?) -> List<Case> {
  var cases = confirmed.map(
    it => examples.fraud(
      1,
      List.filled_by(it.rules.size, n => (Rule((it.rules[n] + n) % 4), Hours(it.hours[n]))),
    )
  )
  for rule in waiting { cases.push(examples.unreviewed([(Rule(rule), 0)])) }
  if shared is some((one, other)) {
    cases.push(examples.unreviewed([(Rule(one), 0), (Rule(other), 1)]))
  }

  cases.push(examples.false_alarm(1, List.filled_by(4, n => (Rule(n), Hours(0)))))
  examples.numbered(cases)
}

test "in any file, the page names a cover just when a case would need it" (
  confirmed: Frauds,
  waiting: (Few, Few),
  shared: (Few, Few)?,
  switched_off: Few?,
  is_ticked: Bool,
) {
  set_time_limit(120s)
  cases = cases_with(confirmed, [waiting.0, waiting.1], shared)
  tab = reopen_with_file(pattern.file_for(cases, carrier.rulebook()))
  rules = CarrierRule.all[..4].sorted_by(rule => rule.label)
  off = rules.filter(rule => Int(rule) == switched_off)
  urgent: List<CarrierFraud> = if is_ticked { [:sim_swap] } else { [] }
  tab.click("2 h")
  switch_off(tab, off)
  for kind in urgent { tick(tab, kind.label) }

  planned = plan(tab).filter_map(label => rules.first_where(rule => rule.label == label))
  if planned.first() is some(next) {
    covers = rules.filter(rule => {
      hurt = hurt_by(cases, off, [next, rule], 2, urgent: urgent)
      match mark(tab, rule.label) else "" {
        "Needed as cover" => not hurt.is_empty()
        "Awaits review" => not frauds(hurt).is_empty()
        else => false
      }
    })

    expect cover_line(tab).map(line => "{line.cut_text(" then ").0}")
      == if covers.is_empty() { [] } else { [words.names(covers.map(rule => rule.label))] }
  }

  for rule in rules {
    if mark(tab, rule.label) != "Awaits review" { continue }
    said = reason_for(tab, rule.label)
    hurt = hurt_by(cases, off + planned, [rule], 2, urgent: urgent)
    expect said.contains("No confirmed fraud needs it") == frauds(hurt).is_empty()
    expect said.contains("It's the cover for") == not frauds(hurt).is_empty()
    expect said.contains(" {words.cases(backlog(hurt).size)} that nobody has reviewed")
    for other in rules {
      together = hurt_by(cases, off, [other, rule], 2, urgent: urgent)
      expect said.contains("“{other.label}”")
        == (planned.has(other) and not frauds(together).is_empty())
    }
  }
}
