import ./examples { a, b, c, false_alarm, fraud, other_type, unreviewed, usual_type, within }

test "either of two duplicates is safe to retire, but not both" {
  cases = [fraud(100, [(a, 3), (b, 3)])]
  expect is_safe(cases, [], [a], within(0)) and is_safe(cases, [], [b], within(0))
  expect not is_safe(cases, [], [a, b], within(0))
  expect not is_safe(cases, [a], [b], within(24))
}

test "an unreviewed case protects its rule, and a false alarm doesn't" {
  expect not is_safe([unreviewed([(a, 0)])], [], [a], within(24))
  expect is_safe([false_alarm(10, [(a, 0)])], [], [a], within(0))
}

test "a delay is safe up to the allowance" {
  cases = [fraud(100, [(a, 1), (b, 7)])]
  expect is_safe(cases, [], [a], within(6))
  expect not is_safe(cases, [], [a], within(5))
}

test "delays don't add up over several retirements" {
  cases = [fraud(100, [(a, 0), (b, 2), (c, 4)])]
  expect is_safe(cases, [], [a], within(2))
  expect not is_safe(cases, [a], [b], within(2))
}

test "harm that's already done isn't blamed on the next rule" {
  cases = [fraud(100, [(a, 0)]), fraud(100, [(a, 0), (b, 20), (c, 30)])]
  expect is_safe(cases, [a], [c], within(0))
  expect not is_safe(cases, [a], [b], within(0))
}

test "fraud of a ticked type gets no delay, and other fraud keeps the one that's accepted" {
  cases = [fraud(100, [(a, 1), (b, 2)]), fraud(100, [(c, 1), (b, 7)], kind: other_type)]
  expect not is_safe(cases, [], [a], within(6, urgent: [usual_type]))
  expect is_safe(cases, [], [c], within(6, urgent: [usual_type]))
  expect not is_safe(cases, [], [c], within(5, urgent: [usual_type]))
  expect is_safe(cases, [], [b], within(6, urgent: [usual_type, other_type]))
}

test "an unreviewed case gets no delay once any type is ticked" {
  cases = [unreviewed([(a, 1), (b, 2)]), false_alarm(5, [(c, 0), (b, 1)])]
  expect is_safe(cases, [], [a], within(6))
  expect not is_safe(cases, [], [a], within(6, urgent: [other_type]))
  expect is_safe(cases, [], [c], within(6, urgent: [other_type]))
}

test "fraud that can't wait, and is late already, may get no later" {
  cases = [fraud(100, [(a, 0), (b, 2), (c, 4)])]
  expect is_safe(cases, [a], [c], within(6, urgent: [usual_type]))
  expect not is_safe(cases, [a], [b], within(6, urgent: [usual_type]))
}
