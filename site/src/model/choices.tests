import ./examples { a, b, c }

test "a rule is off, kept or undecided, and never two of those" {
  var choices = Choices(off: [a, a], kept: [a, b, c, b])
  expect choices.off == [a] and choices.kept == [b, c]
  choices.keep(a)
  choices.switch_off([b, b, a])
  expect choices.off == [a, b] and choices.kept == [c] and choices.count_on() == 38
  choices.switch_on([b])
  choices.reconsider(c)
  expect choices == Choices(off: [a])
}
