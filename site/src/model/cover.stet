// Who covers whom: which rules have to stay once others are retired, and for which cases.
import ./caseload { has_no_repeat }
import ./cases { Case }
import ./choices { Choices }
import ./plan
import ./rules { Rule, first_rules }
import ./safety
import ./standing { Standing }

// Whether a confirmed fraud would be lost, or caught too late, if `extra` were retired too.
fn harms_fraud(cases: [Case], choices: Choices, extra: [Rule]) -> Bool {
  cases.any(case => {
    case.is_fraud() and safety.is_harmed(case, choices.off, extra, choices.allowance)
  })
}

// Whether a rule with this mark keeps `together`, which it's one of, from being retired. One that
// awaits review is held up anyway, so it's only called cover if a confirmed fraud needs it.
fn is_cover(mark: Standing, together: [Rule], cases: [Case], choices: Choices) -> Bool {
  claim if mark == :cover {
    result == not safety.is_safe(cases, choices.off, together, choices.allowance)
  }

  claim if mark == :unproven { result == harms_fraud(cases, choices, together) }

  match mark {
    :cover => not safety.is_safe(cases, choices.off, together, choices.allowance)
    :unproven => harms_fraud(cases, choices, together)
    else => false
  }
}

// Returns the rules that have to stay if `rule` is retired. `marks` has each rule's, in order.
pub fn covers_of(rule: Rule, marks: [Standing], cases: [Case], choices: Choices) -> List<Rule> {
  require marks.size == choices.rule_count
  claim every other: Rule {
    result.has(other)
      == (marks.get(Int(other)) is some(mark) and is_cover(mark, [rule, other], cases, choices))
  }

  first_rules(choices.rule_count)
    .filter(other => { is_cover(marks[Int(other)], [rule, other], cases, choices) })
}

// The planned rules that one rule is the cover for. It's the only cover for each in `named`, and
// `has_others` is for those that need it only together.
pub data Covered { named: List<Rule> = [], has_others: Bool = false }

pub fn Covered.is_empty(self) -> Bool { @named.is_empty() and not @has_others }

pub fn covered_by(
  rule: Rule,
  mark: Standing,
  planned: [Rule],
  cases: [Case],
  choices: Choices,
) -> Covered {
  claim result.is_empty() == not is_cover(mark, planned + [rule], cases, choices)
  claim every other: Rule {
    result.named.has(other)
      == (planned.has(other) and is_cover(mark, [rule, other], cases, choices))
  }

  if not is_cover(mark, planned + [rule], cases, choices) { return Covered {} }
  named = planned.filter(other => is_cover(mark, [rule, other], cases, choices))
  if named.is_empty() { return Covered { has_others: true } }

  // A rule that's marked as cover is only said not to go along with these, which is true as it is.
  if mark == :cover { return Covered { named } }
  rest = planned.filter(other => not named.has(other))
  Covered { named, has_others: is_cover(mark, rest + [rule], cases, choices) }
}

// Returns the ids of the unreviewed cases that stop a rule from joining the plan.
pub fn holding_up(rule: Rule, planned: [Rule], cases: [Case], choices: Choices) -> List<Int> {
  proved require has_no_repeat(cases)

  harmed = standing.harmed_by(cases, choices, planned + [rule])
  harmed.filter(case => case.is_unreviewed()).map(case => case.id)
}

// Counts the confirmed frauds that need a rule, with no other retired.
pub fn count_frauds_needing(rule: Rule, cases: [Case], choices: Choices) -> Int {
  proved require has_no_repeat(cases)

  standing.harmed_by(cases, choices, [rule]).count(case => case.is_fraud())
}

// Fraud is found to need a rule as cover just when that rule would be marked "Needed" once the
// safe ones had gone. They may be the whole plan, or one proposal.
pub proof fn cover_is_needed_afterward(
  cases: [Case],
  choices: Choices,
  gone: [Rule],
  rule: Rule,
  together: [Rule],
  after: Choices,
) {
  require has_no_repeat(cases), safety.is_safe(cases, choices.off, gone, choices.allowance)
  require every each: Rule { together.has(each) == (gone.has(each) or each == rule) }
  require every each: Rule {
    after.off.has(each) == (choices.off.has(each) or gone.has(each))
  }

  require after.allowance == choices.allowance, after.is_undecided(rule)

  spec mark = standing.standing_of(rule, cases, after, plan.plan_for(cases, after))
  claim harms_fraud(cases, choices, together) == (mark == :needed)
}
