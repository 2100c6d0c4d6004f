import ../model/cases { Case }
import ../model/choices { Choices, SavedChoices }
import ../model/examples { within }
import ../model/rules { Rule }
import ../model/plan
import ./carrier { CarrierFraud, CarrierRule }
import ../model/safety
import ../tests/reckoning { backlog, fired, frauds, hurt_by, is_gone }

test "no case is listed twice, and every rule fires" (month: Month) {
  cases = sample_for(month).cases_after([])
  expect Set.of(cases.map(case => case.id)).size == cases.size
  expect CarrierRule.all.all(rule => cases.any(case => case.has_fired(rule.in_book())))
}

fn twins() -> List<(Rule, Rule)> {
  CarrierRule.all.filter_map(rule => (rule.in_book(), (try stories.duplicate_of(rule)).in_book()))
}

test "each month has duplicates that are safe apart and not together" (month: Month) {
  cases = sample_for(month).cases_after([])
  planned = plan.plan_for(cases, Choices(40, allowance: within(24)))
  for (rule, twin) in twins() {
    expect safety.is_safe(cases, [], [rule], within(0))
      and safety.is_safe(cases, [], [twin], within(0))
    expect planned.has(rule) != planned.has(twin)
  }
}

// Finds the duplicates from the cases, so that a pair that came about by accident is found too.
fn duplicates_in(cases: [Case]) -> List<(CarrierRule, CarrierRule)> {
  fired_on =
    CarrierRule.all.map(rule => cases.filter(case => fired(case, rule)).map(case => case.id))
  var pairs = List<(CarrierRule, CarrierRule)>()
  for position, one in CarrierRule.all {
    for other in CarrierRule.all[position + 1..] {
      if fired_on[Int(one)] == fired_on[Int(other)] { pairs.push((one, other)) }
    }
  }

  pairs
}

// This is all that sample.confirmed_fraud_stays and plan.duplicates_never_go_together ask for. They
// then cover every review, allowance and choice of rules.
test "each pair of duplicates has a confirmed fraud that no third rule catches" {
  cases = sample_for(each(Month.all)).cases_after([])
  pairs = duplicates_in(cases)
  expect pairs == [
    (:risky_prefix, :old_hotlist), (:text_burst, :bulk_sender), (:swap_then_code, :vendor_score),
  ]
  for (one, other) in pairs {
    expect frauds(cases).any(case => is_gone(case, [one, other]))
  }
}

test "whatever is reviewed, kept or off, no plan retires the second of two duplicates" (
  month: Month,
  off: List<CarrierRule>,
  kept: List<CarrierRule>,
  allowance: u8,
  urgent: List<CarrierFraud>,
  is_backlog_reviewed: Bool,
) {
  sample = sample_for(month)
  waiting = backlog(sample.cases_after([])).map(case => case.id)
  cases = sample.cases_after(if is_backlog_reviewed { waiting } else { [] })
  choices = SavedChoices { off, kept, allowance, urgent }.among(CarrierRule.all, CarrierFraud.all)
  planned = plan.plan_for(cases, choices)
  for (rule, twin) in twins() {
    if planned.has(rule) { expect not planned.has(twin) and not choices.off.has(twin) }
    if planned.has(twin) { expect not choices.off.has(rule) }
  }
}

test "whatever is ticked, what's safe agrees with the slow answer" (
  month: Month,
  off: List<CarrierRule>,
  allowance: u8,
  urgent: List<CarrierFraud>,
) {
  cases = sample_for(month).cases_after([])
  choices = SavedChoices { off, allowance, urgent }.among(CarrierRule.all, CarrierFraud.all)
  planned = plan.plan_for(cases, choices).map(rule => CarrierRule.all[Int(rule)])
  expect hurt_by(cases, off, planned, allowance, urgent: urgent).is_empty()
  for rule in CarrierRule.all {
    expect safety.is_safe(cases, choices.off, [rule.in_book()], choices.allowance)
      == hurt_by(cases, off, [rule], allowance, urgent: urgent).is_empty()
  }
}

test "a review changes the verdict of that case alone" {
  sample = sample_for(:december)
  before = sample.cases_after([])
  waiting = before.first_where(case => case.is_unreviewed()) else panic("there's a backlog")
  for position, case in sample.cases_after([waiting.id]) {
    if case.id == waiting.id {
      expect not case.is_unreviewed() and case.alerts == waiting.alerts
    } else {
      expect case == before[position]
    }
  }
}

// The page keeps one list of the ids that have been reviewed, for all of the months.
test "no two months share an id, so a review in one reveals nothing in another" {
  ids = Month.all.flat_map(month => sample_for(month).cases_after([]).map(case => case.id))
  expect Set.of(ids).size == ids.size
}
