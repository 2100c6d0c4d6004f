// Slow and plain answers for the page tests, which share no code with the model that they check.
import ../model/cases { Alert, Case }
import ../sample/carrier { CarrierFraud, CarrierRule }
import ../sample/months { Month }

pub fn december() -> List<Case> { months.sample_for(:december).cases_after([]) }

fn rule_of(alert: Alert) -> CarrierRule { CarrierRule.all[Int(alert.rule)] }

pub fn hour_of(case: Case, off: [CarrierRule]) -> Int? {
  case.alerts.filter(alert => not off.has(rule_of(alert))).map(alert => Int(alert.hour)).min()
}

pub fn is_gone(case: Case, off: [CarrierRule]) -> Bool { hour_of(case, off) is none }

pub fn hours_late(case: Case, off: [CarrierRule]) -> Int {
  (some(now), some(before)) = (hour_of(case, off), hour_of(case, [])) else return 0
  now - before
}

// Whether a case is fraud of one of these types, or a review might find that it is.
pub fn may_be(case: Case, kinds: [CarrierFraud]) -> Bool {
  kinds.any(
    kind => case.verdict == :unreviewed
      or (case.verdict is :fraud(found, _) and CarrierFraud.all[Int(found)] == kind)
  )
}

// Returns the fraud and unreviewed cases that retiring `extra` would drop, or make too late.
pub fn hurt_by(
  cases: [Case],
  off: [CarrierRule],
  extra: [CarrierRule],
  allowance: Int,
  urgent: [CarrierFraud] = [],
) -> List<Case> {
  after = off + extra
  suspects(cases).filter(case => {
    hour_of(case, after) != hour_of(case, off)
      and (is_gone(case, after) or hours_late(case, after) > allowance or may_be(case, urgent))
  })
}

// Returns the cases that are raised now, and wouldn't be without `extra`.
pub fn ended_by(cases: [Case], off: [CarrierRule], extra: [CarrierRule]) -> List<Case> {
  after = off + extra
  cases.filter(case => is_gone(case, after) and not is_gone(case, off))
}

pub fn delayed_by(cases: [Case], off: [CarrierRule], extra: [CarrierRule]) -> List<Case> {
  after = off + extra
  suspects(cases).filter(case => hours_late(case, after) > hours_late(case, off))
}

pub fn fired(case: Case, rule: CarrierRule) -> Bool { case.alerts.map(rule_of).has(rule) }

// Returns each pair of rules that fire on a case together, with the earlier rule first.
pub fn cords_in(cases: [Case]) -> List<(CarrierRule, CarrierRule)> {
  var cords = List<(CarrierRule, CarrierRule)>()
  for case in cases {
    for one in case.alerts {
      for other in case.alerts {
        if Int(one.rule) < Int(other.rule) { cords.push_unique((rule_of(one), rule_of(other))) }
      }
    }
  }

  cords
}

pub fn frauds(cases: [Case]) -> List<Case> { cases.filter(case => case.verdict is :fraud(_, _)) }

pub fn backlog(cases: [Case]) -> List<Case> { cases.filter(case => case.verdict == :unreviewed) }

pub fn suspects(cases: [Case]) -> List<Case> { frauds(cases) + backlog(cases) }

pub fn cleared(cases: [Case]) -> List<Case> {
  cases.filter(case => case.verdict is :false_alarm(_))
}

// Adds up the dollars of frauds, or the minutes of false alarms.
pub fn cost(cases: [Case]) -> Int {
  cases.sum(case => match case.verdict {
    :fraud(_, loss) => Int(loss)
    :false_alarm(minutes) => Int(minutes)
    :unreviewed => 0
  })
}

// Whether a case is now detected in the hours that a bar is labeled with.
pub fn is_detected_in(label: Str, case: Case, off: [CarrierRule]) -> Bool {
  hour = hour_of(case, off) else return label == "Never"
  match label {
    "0–2 h" => hour <= 2
    "3–5 h" => 3 <= hour <= 5
    "6–11 h" => 6 <= hour <= 11
    "12–23 h" => 12 <= hour <= 23
    "24 h or more" => hour >= 24
    else => false
  }
}

// Returns the ids of a month's cases that are unreviewed at first.
pub fn waiting_in(month: Month) -> List<Int> {
  backlog(months.sample_for(month).cases_after([])).map(case => case.id)
}

// Returns the ids of December's unreviewed cases that any one of these rules is needed for.
pub fn holding_up(rules: [CarrierRule], allowance: Int) -> List<Int> {
  rules.flat_map(rule => backlog(hurt_by(december(), [], [rule], allowance))).map(case => case.id)
}
