import ./examples { a, b, c, d, fraud, numbered, unreviewed }

test "a rule that's cover names the planned rules that rely on it" {
  cases = [fraud(100, [(a, 1), (b, 1)]), fraud(20, [(c, 0), (d, 0)])]
  expect covered_by(b, :cover, [a, c], cases, Choices(40)) == Covered { named: [a] }
}

test "an unreviewed case makes cover of a rule that could go, but not of one that awaits review" {
  cases =
    numbered([unreviewed([(a, 0), (b, 0)]), unreviewed([(a, 0), (c, 0)]), unreviewed([(c, 0)])])
  expect covers_of(a, [:safe, :cover, :unproven], cases, Choices(3)) == [b]
  expect covered_by(c, :unproven, [a], cases, Choices(3)).is_empty()
  expect holding_up(c, [a], cases, Choices(3)) == [1, 2]
}
