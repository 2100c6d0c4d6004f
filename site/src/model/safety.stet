// What it means for a retirement to be safe.
import ./allowance { Allowance }
import ./cases { Case }
import ./choices { SavedChoices }
import ./ledger
import ./rules { FraudType, Rule, max_rules, max_types }

// Whether switching off `extra`, on top of `off`, loses a suspect case or makes it too late.
//
// The allowance counts from the case's first alert with every rule on, so that small delays can't
// add up over several retirements. Harm that `off` has already done isn't blamed on `extra`.
pub fn is_harmed(case: Case, off: [Rule], extra: [Rule], allowance: Allowance) -> Bool {
  if not case.is_suspect() { return false }
  detected = case.detected_at(off) else return false
  deadline = max(detected, case.first_hour() + allowance.hours_for(case))
  not case.alerts.any(alert => {
    alert.hour <= deadline and not off.has(alert.rule) and not extra.has(alert.rule)
  })
}

pub fn is_safe(cases: [Case], off: [Rule], extra: [Rule], allowance: Allowance) -> Bool {
  not cases.any(case => is_harmed(case, off, extra, allowance))
}

// Any part of a safe retirement is safe too.
pub proof fn fewer_is_safe(
  cases: [Case],
  off: [Rule],
  more: [Rule],
  fewer: [Rule],
  allowance: Allowance,
) {
  require every rule in fewer { more.has(rule) }
  require is_safe(cases, off, more, allowance)
  claim is_safe(cases, off, fewer, allowance)
}

// Safe retirements that are made one after another are safe as a whole.
pub proof fn safe_steps_add_up(cases: [Case], off: [Rule], extra: [Rule], allowance: Allowance) {
  require is_safe(cases, [], off, allowance), is_safe(cases, off, extra, allowance)
  require off.size + extra.size <= Size.max_items()
  claim is_safe(cases, [], off + extra, allowance)
}

// When the rules that are off are called safe, no fraud or unreviewed case is dropped, and none is
// delayed by more than is allowed for it.
pub proof fn safe_loses_nothing(cases: [Case], off: [Rule], allowance: Allowance) {
  claim is_safe(cases, [], off, allowance) == every case in cases {
    case.is_false_alarm()
      or (not ledger.is_silenced(case, off) and case.delay(off) <= allowance.hours_for(case))
  }
}

// Nothing that's called safe makes a fraud that can't wait any later. That goes for an unreviewed
// case too, which could be of the ticked type.
pub proof fn urgent_fraud_is_never_later(
  cases: [Case],
  off: [Rule],
  extra: [Rule],
  off_after: [Rule],
  allowance: Allowance,
  kind: FraudType,
) {
  require every rule: Rule { off_after.has(rule) == (off.has(rule) or extra.has(rule)) }
  require is_safe(cases, off, extra, allowance), allowance.urgent.has(kind)
  claim every case in cases {
    if case.verdict == :unreviewed or (case.verdict is :fraud(own, _) and own == kind) {
      case.detected_at(off_after) == case.detected_at(off)
    }
  }
}

// While any tick is saved, nothing that's called safe delays an unreviewed case, whichever types
// the file has confirmed.
pub proof fn a_saved_tick_protects_unreviewed_cases(
  saved: SavedChoices<Text, Text>,
  rule_names: [Text],
  type_names: [Text],
  cases: [Case],
  off: [Rule],
  extra: [Rule],
  off_after: [Rule],
) {
  require rule_names.size <= max_rules, type_names.size <= max_types
  require saved.urgent is some(ticked) and not ticked.is_empty()
  require every rule: Rule { off_after.has(rule) == (off.has(rule) or extra.has(rule)) }
  require is_safe(cases, off, extra, saved.among(rule_names, type_names).allowance)
  claim every case in cases {
    if case.verdict == :unreviewed { case.detected_at(off_after) == case.detected_at(off) }
  }
}

// A tick never makes anything safe, and changes nothing while no delay is accepted.
pub proof fn ticks_only_take_away_a_delay(
  case: Case,
  off: [Rule],
  extra: [Rule],
  allowance: Allowance,
) {
  spec harmed = is_harmed(case, off, extra, allowance)
  spec harmed_without_ticks = is_harmed(case, off, extra, Allowance { hours: allowance.hours })
  claim if harmed_without_ticks { harmed }
  claim if allowance.hours == 0 { harmed == harmed_without_ticks }
}
