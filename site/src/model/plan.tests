import ./allowance { Allowance }
import ./examples { Few, Sketch, a, b, c, d, false_alarm, fraud, unreviewed, usual_type, within }
import ./ledger

fn choices_with(off: [Rule] = [], kept: [Rule] = [], allowance: Allowance = within(0)) -> Choices {
  Choices(4, off: off, kept: kept, allowance: allowance)
}

test "only one of two duplicates is proposed, and keeping it proposes the other" {
  cases = [fraud(100, [(a, 1), (b, 1)]), fraud(5, [(c, 0)]), unreviewed([(d, 0)])]
  expect plan_for(cases, choices_with()) == [a]
  expect plan_for(cases, choices_with(kept: [a])) == [b]
  expect plan_for(cases, choices_with(off: [a])).is_empty()
}

test "of three rules that cover each other in a ring, only one goes" {
  cases = [fraud(1, [(a, 0), (b, 0)]), fraud(1, [(b, 0), (c, 0)]), fraud(1, [(c, 0), (a, 0)])]
  expect plan_for(cases, choices_with(kept: [d])) == [a]
}

test "savings are ranked again after each retirement" {
  cases = [
    false_alarm(30, [(d, 0)]),
    false_alarm(20, [(a, 0)]),
    false_alarm(50, [(d, 0), (b, 0)]),
    false_alarm(10, [(c, 0), (c, 5)]),
  ]
  expect plan_for(cases, choices_with()) == [d, b, a, c]
}

test "of two duplicates that are both off, the safe part has one" {
  cases = [fraud(100, [(a, 1), (b, 1)])]
  expect safe_part_of(cases, Choices(4, off: [b, c, a])) == [a, c]
}

test "making it safe brings back only what a suspect case needs, within the allowance" {
  cases = [fraud(100, [(a, 1), (b, 1)]), unreviewed([(c, 0), (d, 2)]), false_alarm(5, [(a, 0)])]
  expect rules_to_bring_back(cases, Choices(4, off: [c, b, a])) == [c, b]
  expect rules_to_bring_back(cases, Choices(4, off: [c, b, a], allowance: within(2))) == [b]
  expect rules_to_bring_back(cases, Choices(4, off: [a, d])).is_empty()
}

test "making it safe brings back a rule that only fraud which can't wait needs" {
  cases = [fraud(1, [(a, 0), (d, 2)]), fraud(1, [(b, 0), (d, 2)], kind: examples.other_type)]
  choices = choices_with(off: [a, b], allowance: within(2, urgent: [usual_type]))
  expect rules_to_bring_back(cases, choices) == [a]
}

test "with no cases, nothing is needed" {
  expect plan_for([], choices_with(off: [b], kept: [c])) == [a, d]
}

test "accepting a proposal leaves the rest of the plan" (
  sketches: List<Sketch>,
  off: List<Few>,
  hours: Few,
  urgent: List<Few>,
) {
  allowance = within(hours, urgent: examples.types_from(urgent))
  cases = examples.cases_from(sketches)
  choices = choices_with(off: examples.rules_from(off.first_items(1)), allowance: allowance)
  plan = plan_for(cases, choices)
  proposed = plan.first() else return
  expect plan_for(cases, choices_with(off: choices.off + [proposed], allowance: allowance))
    == plan[1..]
}

test "no safe rule saves more than the one proposed" (
  sketches: List<Sketch>,
  hours: Few,
  urgent: List<Few>,
) {
  allowance = within(hours, urgent: examples.types_from(urgent))
  cases = examples.cases_from(sketches)
  proposed = plan_for(cases, choices_with(allowance: allowance)).first() else return
  best = ledger.ledger_of(cases, [proposed]).wasted_minutes.dropped
  for rule in [a, b, c, d] {
    saved = ledger.ledger_of(cases, [rule]).wasted_minutes.dropped
    expect saved <= best or not is_safe(cases, [], [rule], allowance)
  }
}
