// The word that the page puts beside each rule.
import ./caseload { Caseload, has_no_repeat }
import ./cases { Case }
import ./choices { Choices }
import ./plan
import ./rules { Rule }
import ./safety

pub table Standing | label: Str {
  safe             | "Safe to retire"
  unproven         | "Awaits review"
  cover            | "Needed as cover"
  needed           | "Needed"
  kept             | "Kept by you"
  off              | "Off"
}

// A rule that could go by itself, but not along with the plan, is needed as cover. That's how the
// second of two duplicates is shown, so that the two are never marked safe side by side.
pub fn standing_of(rule: Rule, cases: [Case], choices: Choices, planned: [Rule]) -> Standing {
  proved require has_no_repeat(cases)
  claim if result == :safe { planned.has(rule) }
  claim if planned.has(rule) and choices.is_undecided(rule) { result == :safe }
  claim (result == :off) == choices.off.has(rule)
  claim (result == :kept) == (choices.kept.has(rule) and not choices.off.has(rule))

  // A rule that an unreviewed case needs is never passed off as mere cover.
  claim if choices.is_undecided(rule) and not planned.has(rule) {
    (result == :cover) == safety.is_safe(cases, choices.off, [rule], choices.allowance)
      and (result == :needed) == any case in cases {
        case.is_fraud() and safety.is_harmed(case, choices.off, [rule], choices.allowance)
      }
  }

  if choices.off.has(rule) { return :off }
  if choices.kept.has(rule) { return :kept }
  if planned.has(rule) { return :safe }

  harmed = harmed_by(cases, choices, [rule])
  if harmed.is_empty() { return :cover }
  if harmed.any(case => case.is_fraud()) { :needed } else { :unproven }
}

// Returns the suspect cases that would be lost, or caught too late, if `extra` were retired too.
pub fn harmed_by(cases: [Case], choices: Choices, extra: [Rule]) -> List<Case> {
  proved require has_no_repeat(cases)
  claim result
    == cases.filter(case => safety.is_harmed(case, choices.off, extra, choices.allowance))

  cases.filter(case => {
    case.has_fired_any(extra) and safety.is_harmed(case, choices.off, extra, choices.allowance)
  })
}

// Returns those of `others` that can't be retired along with `rule`.
pub fn conflicts_of(rule: Rule, others: [Rule], cases: [Case], choices: Choices) -> List<Rule> {
  claim every other: Rule {
    result.has(other)
      == (others.has(other)
        and not safety.is_safe(cases, choices.off, [rule, other], choices.allowance))
  }

  others.filter(other => not safety.is_safe(cases, choices.off, [rule, other], choices.allowance))
}

// Whether a confirmed fraud would be lost, or caught too late, if `extra` were retired too.
pub fn harms_fraud(cases: [Case], choices: Choices, extra: [Rule]) -> Bool {
  cases.any(case => {
    case.is_fraud() and safety.is_harmed(case, choices.off, extra, choices.allowance)
  })
}

// Returns those of `others` that a confirmed fraud keeps from being retired along with `rule`.
pub fn fraud_conflicts_of(
  rule: Rule,
  others: [Rule],
  cases: [Case],
  choices: Choices,
) -> List<Rule> {
  claim every other: Rule {
    result.has(other) == (others.has(other) and harms_fraud(cases, choices, [rule, other]))
  }

  others.filter(other => harms_fraud(cases, choices, [rule, other]))
}

// Fraud is found to need a rule as cover just when that rule would be marked "Needed" once the
// safe ones had gone. They may be the whole plan, or one proposal.
pub proof fn cover_is_needed_afterward(
  cases: [Case],
  choices: Choices,
  gone: [Rule],
  rule: Rule,
  together: [Rule],
  after: Choices,
) {
  require has_no_repeat(cases), safety.is_safe(cases, choices.off, gone, choices.allowance)
  require every each: Rule { together.has(each) == (gone.has(each) or each == rule) }
  require every each: Rule {
    after.off.has(each) == (choices.off.has(each) or gone.has(each))
  }

  require after.allowance == choices.allowance, after.is_undecided(rule)

  spec mark = standing_of(rule, cases, after, plan.plan_for(cases, after))
  claim harms_fraud(cases, choices, together) == (mark == :needed)
}

// Whichever of the rules that are marked safe someone picks, those are safe to retire together.
pub proof fn marked_safe_is_safe_together(cases: [Case], choices: Choices, picked: [Rule]) {
  require has_no_repeat(cases)

  spec planned = plan.plan_for(cases, choices)

  require every rule in picked { standing_of(rule, cases, choices, planned) == :safe }

  claim safety.is_safe(cases, choices.off, picked, choices.allowance)
}

// Trying the switches never puts a kept rule up for retirement. Each step leaves it kept, so the
// same holds after any number of them.
pub fn a_kept_rule_stays_kept(
  rule: Rule,
  cases: Caseload,
  choices: Choices,
  switched_off: [Rule],
  switched_on: [Rule],
) -> Bool {
  require switched_off.all(each => Int(each) < choices.rule_count)
  claim result

  if not choices.kept.has(rule) { return true }
  var after = copy choices
  after.switch_off(switched_off)
  after.switch_on(switched_on)
  planned = plan.plan_for(cases.list, after)
  mark = standing_of(rule, cases.list, after, planned)
  after.kept.has(rule)
    and not planned.has(rule)
    and mark == if after.off.has(rule) { Standing.off } else { :kept }
}
