import ./examples { a, b, c, d, false_alarm, fraud, numbered, unreviewed }

fn standings(cases: [Case], choices: Choices) -> List<Standing> {
  planned = plan.plan_for(cases, choices)
  [a, b, c, d].map(rule => standing_of(rule, cases, choices, planned))
}

fn example_cases() -> List<Case> {
  numbered([
    fraud(100, [(a, 1), (b, 1)]),
    fraud(20, [(c, 0)]),
    unreviewed([(c, 0)]),
    unreviewed([(d, 0)]),
    false_alarm(500, [(d, 0)]),
  ])
}

test "the second of two duplicates is cover, and becomes needed when the first goes" {
  expect standings(example_cases(), Choices(40)) == [:safe, :cover, :needed, :unproven]
  expect standings(example_cases(), Choices(40, off: [a])) == [:off, :needed, :needed, :unproven]
  expect standings(example_cases(), Choices(40, kept: [a])) == [:kept, :safe, :needed, :unproven]
}
