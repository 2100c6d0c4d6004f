import ./examples { a, b, c, false_alarm, fraud, numbered, unreviewed }

test "a case counts once for each pair of its rules" {
  cases = numbered([
    fraud(100, [(b, 1), (a, 1), (b, 4)]),
    fraud(100, [(a, 1), (b, 2), (c, 3)]),
    unreviewed([(a, 0), (b, 0)]),
    false_alarm(10, [(a, 0), (b, 0)]),
    false_alarm(10, [(c, 0), (b, 0)]),
    false_alarm(10, [(c, 0)]),
  ])
  expect overlaps_in(cases, [a, b]) == [
    Overlap { one: a, other: b, shared: 4, fraud: 2, lost: 2 },
    Overlap { one: b, other: c, shared: 2, fraud: 1, lost: 0 },
    Overlap { one: a, other: c, shared: 1, fraud: 1, lost: 0 },
  ]
  expect sharing_between(cases, b, c) == Sharing { only_one: 3, both: 2, only_other: 1 }
}

expect overlaps_in([], []).is_empty()

test "a rule whose cases lie within another's isn't its duplicate" {
  cases = numbered([fraud(1, [(a, 0), (b, 0), (c, 4)]), fraud(1, [(b, 0)])])
  expect not sharing_between(cases, a, b).are_duplicates()
  expect not sharing_between(cases, b, a).are_duplicates()
  expect sharing_between(cases, a, c).are_duplicates()
}
