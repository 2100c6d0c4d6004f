import ./examples { a, b, c, false_alarm, fraud, numbered, unreviewed }

fn example_cases() -> List<Case> {
  numbered([
    fraud(100, [(a, 1), (a, 2)]),
    fraud(20, [(a, 1), (b, 6)]),
    fraud(3, [(a, 2), (c, 2)]),
    fraud(4000, [(b, 0), (a, 9)]),
    unreviewed([(a, 0)]),
    false_alarm(10, [(a, 0), (b, 0)]),
    false_alarm(10, [(b, 0)]),
  ])
}

test "a tie is not a first" {
  expect credit_for(example_cases(), a, [])
    == Credit { alone: 1, first: 1, backed_up: 2, unreviewed: 1, false_alarms: 1, loss_alone: 100 }
}

test "a rule catches more alone once its backup is off" {
  credit = credit_for(example_cases(), a, [b])
  expect (credit.alone, credit.first, credit.backed_up, credit.loss_alone) == (3, 0, 1, 4120)
}

test "a rule that's off is credited with what it would add" {
  expect credit_for(example_cases(), a, [a]) == credit_for(example_cases(), a, [])
}
