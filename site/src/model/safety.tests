import ./examples { a, b, c, false_alarm, fraud, unreviewed }

test "either of two duplicates is safe to retire, but not both" {
  cases = [fraud(100, [(a, 3), (b, 3)])]
  expect is_safe(cases, [], [a], 0) and is_safe(cases, [], [b], 0)
  expect not is_safe(cases, [], [a, b], 0)
  expect not is_safe(cases, [a], [b], 24)
}

test "an unreviewed case protects its rule, and a false alarm doesn't" {
  expect not is_safe([unreviewed([(a, 0)])], [], [a], 24)
  expect is_safe([false_alarm(10, [(a, 0)])], [], [a], 0)
}

test "a delay is safe up to the allowance" {
  cases = [fraud(100, [(a, 1), (b, 7)])]
  expect is_safe(cases, [], [a], 6)
  expect not is_safe(cases, [], [a], 5)
}

test "delays don't add up over several retirements" {
  cases = [fraud(100, [(a, 0), (b, 2), (c, 4)])]
  expect is_safe(cases, [], [a], 2)
  expect not is_safe(cases, [a], [b], 2)
}

test "harm that's already done isn't blamed on the next rule" {
  cases = [fraud(100, [(a, 0)]), fraud(100, [(a, 0), (b, 20), (c, 30)])]
  expect is_safe(cases, [a], [c], 0)
  expect not is_safe(cases, [a], [b], 0)
}
