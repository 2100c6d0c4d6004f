// Chooses which rules to retire, one at a time.
import ./cases { Case }
import ./choices { Choices }
import ./list_facts
import ./rules { Rule, first_rules, max_rules }
import ./safety { is_safe }

// Returns the rules to retire, in order. Each is checked together with all those before it, and
// these are the only rules that the page calls safe.
pub fn plan_for(cases: [Case], choices: Choices) -> List<Rule> {
  claim is_safe(cases, choices.off, result, choices.allowance)
  claim every rule in result { choices.is_undecided(rule) }
  claim result.all_distinct(rule => rule) and result.size <= choices.rule_count

  // A suspect case that's caught now is still caught once the whole plan is carried out, either
  // just as soon or within what's allowed for it.
  claim every case in cases {
    if not case.is_false_alarm() and case.detected_at(choices.off) is some(hour) {
      any alert in case.alerts {
        not choices.off.has(alert.rule)
          and not result.has(alert.rule)
          and (alert.hour <= hour
            or alert.hour - case.first_hour() <= choices.allowance.hours_for(case))
      }
    }
  }

  // The plan only stops when no other rule could safely join it.
  claim every rule: Rule {
    if choices.is_undecided(rule) and not result.has(rule) {
      not is_safe(cases, choices.off, result + [rule], choices.allowance)
    }
  }

  (off, allowance) = (choices.off, choices.allowance)
  rules = first_rules(choices.rule_count)
  var planned = List<Rule>()
  var candidates = rules.filter(rule => choices.is_undecided(rule))
  while most_wasteful(cases, off, planned, candidates) is some(position) {
    invariant planned.all_distinct(rule => rule) and candidates.all_distinct(rule => rule)
    invariant every rule in planned { not candidates.has(rule) }
    invariant planned.size + candidates.size <= choices.rule_count
    invariant is_safe(cases, off, planned, allowance)

    // A rule that's turned down stays unsafe as the plan grows, so it needn't be tried again.
    invariant every rule: Rule {
      if choices.is_undecided(rule) and not planned.has(rule) and not candidates.has(rule) {
        not is_safe(cases, off, planned + [rule], allowance)
      }
    }

    planned.push(candidates.remove(position))
    if not is_safe(cases, off, planned, allowance) { planned.pop() }
  }

  planned
}

// If some suspect case is caught by two rules and no others, the plan never has both of them, and
// it's never called safe to have both off.
pub proof fn duplicates_never_go_together(
  cases: [Case],
  choices: Choices,
  case: Case,
  one: Rule,
  other: Rule,
) {
  require cases.has(case), not case.is_false_alarm()
  require every alert in case.alerts { alert.rule == one or alert.rule == other }

  spec plan = plan_for(cases, choices)
  claim not (plan.has(one) and plan.has(other))
  claim if case.has_fired(other) and choices.off.has(one) { not plan.has(other) }
  claim if choices.off.has(one) and choices.off.has(other) {
    not is_safe(cases, [], choices.off, choices.allowance)
  }
}

// Returns the rules that "Make it safe" switches back on.
pub fn rules_to_bring_back(cases: [Case], choices: Choices) -> List<Rule> {
  spec still_off = choices.off.filter(rule => not result.has(rule))
  claim is_safe(cases, [], still_off, choices.allowance)
  claim result.is_empty() == is_safe(cases, [], choices.off, choices.allowance)

  // No rule comes back for nothing: with any one of them left off, it still wouldn't be safe.
  claim every rule in result {
    choices.off.has(rule) and not is_safe(cases, [], still_off + [rule], choices.allowance)
  }

  safe_part = safe_part_of(cases, choices)
  needed = choices.off.filter(rule => not safe_part.has(rule))
  spec left_off = choices.off.filter(rule => not needed.has(rule))
  prove every rule: Rule { left_off.has(rule) == safe_part.has(rule) }
  prove every rule in needed {
    not is_safe(cases, [], left_off + [rule], choices.allowance)
      and not is_safe(cases, [], choices.off, choices.allowance)
  } by {
    if is_safe(cases, [], left_off + [rule], choices.allowance) {
      safety.fewer_is_safe(cases, [], left_off + [rule], safe_part + [rule], choices.allowance)
    }

    // If all that's off were safe, the safe part could have taken this rule too.
    if is_safe(cases, [], choices.off, choices.allowance) {
      safety.fewer_is_safe(cases, [], choices.off, safe_part + [rule], choices.allowance)
    }
  }

  needed
}

// Returns some of the rules that are off, which are safe together and which no other could join.
fn safe_part_of(cases: [Case], choices: Choices) -> List<Rule> {
  claim is_safe(cases, [], result, choices.allowance)
  claim every rule in result { choices.off.has(rule) }
  claim result.size <= choices.rule_count
  claim every rule in choices.off {
    result.has(rule) or not is_safe(cases, [], result + [rule], choices.allowance)
  }

  kept = first_rules(choices.rule_count).filter(rule => not choices.off.has(rule))
  afresh = Choices(choices.rule_count, kept: kept, allowance: choices.allowance)
  prove if afresh.off.first() is some(rule) { afresh.off.has(rule) }
  plan_for(cases, afresh)
}

// The minutes spent on false alarms that a rule raises by itself, and on all those it joins in.
data Waste { alone: Int = 0, in_all: Int = 0 }

// Returns the position of the candidate whose retirement would save the most review time.
fn most_wasteful(cases: [Case], off: [Rule], planned: [Rule], candidates: [Rule]) -> Int? {
  claim (result is none) == candidates.is_empty()
  claim if result is some(position) { 0 <= position < candidates.size }

  waste = waste_by_rule(cases, off + planned)
  candidates.find_min_by(rule => (-waste[Int(rule)].alone, -waste[Int(rule)].in_all))
}

fn waste_by_rule(cases: [Case], off: [Rule]) -> List<Waste> {
  var waste = List.filled(max_rules, Waste {})
  for case in cases {
    :false_alarm(minutes) = case.verdict else continue
    raised_by = case.rules_on(off)
    for rule in raised_by {
      waste[Int(rule)].in_all += minutes
      if raised_by.size == 1 { waste[Int(rule)].alone += minutes }
    }
  }

  waste
}
