import ./examples { a, b, c, fraud }

test "a case is detected by the earliest rule that's on, whatever the order of its alerts" {
  case = fraud(100, [(b, 9), (a, 2), (c, 30)])
  expect case.first_hour() == 2
  expect case.detected_at([a]) == 9
  expect case.detected_at([a, b]) == 30
  expect case.detected_at([a, b, c]) is none
}

test "a case is unchanged, later or dropped" {
  case = fraud(100, [(a, 2), (b, 9)])
  expect case.outcome([b]) == :unchanged and case.delay([b]) == 0
  expect case.outcome([a]) == :later and case.delay([a]) == 7
  expect case.outcome([a, b]) == :dropped and case.delay([a, b]) == 0
}

test "either of two rules that tie catches the case on time" {
  case = fraud(100, [(a, 2), (b, 2)])
  expect case.outcome([a]) == :unchanged and case.outcome([b]) == :unchanged
}
