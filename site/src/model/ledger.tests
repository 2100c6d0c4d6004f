import ./examples { a, b, c, false_alarm, fraud, numbered, unreviewed }

fn example_cases() -> List<Case> {
  numbered([
    fraud(100, [(a, 1), (b, 1)]),
    fraud(20, [(a, 1), (c, 6)]),
    fraud(3, [(c, 2), (a, 4)]),
    fraud(4000, [(b, 0)]),
    unreviewed([(a, 0), (b, 3)]),
    unreviewed([(b, 0), (c, 8)]),
    false_alarm(10, [(a, 0), (b, 0)]),
    false_alarm(25, [(a, 0), (c, 50)]),
  ])
}

test "a case that two retired rules caught is lost once" {
  ledger = ledger_of(example_cases(), [a, b])
  expect ledger.fraud == Split { unchanged: 1, later: 1, dropped: 2 }
  expect ledger.loss == Split { unchanged: 3, later: 20, dropped: 4100 }
}

test "a false alarm saves work only when all of its rules are off" {
  expect ledger_of(example_cases(), [a]).wasted_minutes.dropped == 0
  expect ledger_of(example_cases(), [a, b]).wasted_minutes.dropped == 10
}

test "an unreviewed case that's dropped is a loss, and not a saving" {
  ledger = ledger_of(example_cases(), [a, b])
  expect ledger.unreviewed == Split { later: 1, dropped: 1 }
  expect ledger.false_alarms.dropped == 1
}

test "the longest delay is that of a confirmed fraud" {
  expect longest_delay(example_cases(), [a, b]) == 5
  expect longest_delay(example_cases(), [c]) == 2
  expect longest_delay([], [a]) == 0
}

test "some cases are lost only when rules go together" {
  expect lost_only_together(example_cases(), [b]) == 0
  expect lost_only_together(example_cases(), [a, b]) == 2
}
