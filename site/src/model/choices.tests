import ./examples { a, b, c }

test "a rule is in each list once, and its switch leaves it kept" {
  var choices = Choices(40, off: [a, a], kept: [a, b, c, b])
  expect choices.off == [a] and choices.kept == [a, b, c]
  choices.keep(a)
  choices.switch_off([b, b, a])
  expect choices.off == [a, b] and choices.kept == [a, b, c] and choices.count_on() == 38
  choices.switch_on([b])
  choices.reconsider(c)
  expect choices == Choices(40, off: [a], kept: [a, b])
}

test "a rule that's kept while it's off stays off, and is kept when it comes back" {
  var choices = Choices(40, off: [a])
  choices.keep(a)
  expect choices.off == [a]
  choices.switch_on([a])
  expect choices == Choices(40, kept: [a])
}
