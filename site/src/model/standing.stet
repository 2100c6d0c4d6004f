// The word that the page puts beside each rule.
import ./caseload { Caseload, has_no_repeat }
import ./cases { Case }
import ./choices { Choices }
import ./plan
import ./rules { Rule }
import ./safety

pub table Standing | label: Str {
  safe             | "Safe to retire"
  unproven         | "Awaits review"
  cover            | "Needed as cover"
  needed           | "Needed"
  kept             | "Kept by you"
  off              | "Off"
}

// A rule that could go by itself, but not along with the plan, is needed as cover. That's how the
// second of two duplicates is shown, so that the two are never marked safe side by side.
pub fn standing_of(rule: Rule, cases: [Case], choices: Choices, planned: [Rule]) -> Standing {
  proved require has_no_repeat(cases)
  claim if result == :safe { planned.has(rule) }
  claim if planned.has(rule) and choices.is_undecided(rule) { result == :safe }
  claim (result == :off) == choices.off.has(rule)
  claim (result == :kept) == (choices.kept.has(rule) and not choices.off.has(rule))

  // A rule that an unreviewed case needs is never passed off as mere cover.
  claim if choices.is_undecided(rule) and not planned.has(rule) {
    (result == :cover) == safety.is_safe(cases, choices.off, [rule], choices.allowance)
      and (result == :needed) == any case in cases {
        case.is_fraud() and safety.is_harmed(case, choices.off, [rule], choices.allowance)
      }
  }

  if choices.off.has(rule) { return :off }
  if choices.kept.has(rule) { return :kept }
  if planned.has(rule) { return :safe }

  harmed = harmed_by(cases, choices, [rule])
  if harmed.is_empty() { return :cover }
  if harmed.any(case => case.is_fraud()) { :needed } else { :unproven }
}

// Returns the suspect cases that would be lost, or caught too late, if `extra` were retired too.
pub fn harmed_by(cases: [Case], choices: Choices, extra: [Rule]) -> List<Case> {
  proved require has_no_repeat(cases)
  claim result
    == cases.filter(case => safety.is_harmed(case, choices.off, extra, choices.allowance))

  cases.filter(case => {
    case.has_fired_any(extra) and safety.is_harmed(case, choices.off, extra, choices.allowance)
  })
}

// Whichever of the rules that are marked safe someone picks, those are safe to retire together.
pub proof fn marked_safe_is_safe_together(cases: [Case], choices: Choices, picked: [Rule]) {
  require has_no_repeat(cases)

  spec planned = plan.plan_for(cases, choices)

  require every rule in picked { standing_of(rule, cases, choices, planned) == :safe }

  claim safety.is_safe(cases, choices.off, picked, choices.allowance)
}

// Trying the switches never puts a kept rule up for retirement. Each step leaves it kept, so the
// same holds after any number of them.
pub fn a_kept_rule_stays_kept(
  rule: Rule,
  cases: Caseload,
  choices: Choices,
  switched_off: [Rule],
  switched_on: [Rule],
) -> Bool {
  require switched_off.all(each => Int(each) < choices.rule_count)
  claim result

  if not choices.kept.has(rule) { return true }
  var after = copy choices
  after.switch_off(switched_off)
  after.switch_on(switched_on)
  planned = plan.plan_for(cases.list, after)
  mark = standing_of(rule, cases.list, after, planned)
  after.kept.has(rule)
    and not planned.has(rule)
    and mark == if after.off.has(rule) { Standing.off } else { :kept }
}
