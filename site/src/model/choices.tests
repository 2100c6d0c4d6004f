import ./examples { a, b, c }

test "a rule is in each list once, and its switch leaves it kept" {
  var choices = Choices(40, off: [a, a], kept: [a, b, c, b])
  expect choices.off == [a] and choices.kept == [a, b, c]
  choices.keep(a)
  choices.switch_off([b, b, a])
  expect choices.off == [a, b] and choices.kept == [a, b, c] and choices.count_on() == 38
  choices.switch_on([b])
  choices.reconsider(c)
  expect choices == Choices(40, off: [a], kept: [a, b])
}

test "a rule that's kept while it's off stays off, and is kept when it comes back" {
  var choices = Choices(40, off: [a])
  choices.keep(a)
  expect choices.off == [a]
  choices.switch_on([a])
  expect choices == Choices(40, kept: [a])
}

test "a tick goes by its type's name, and one for a type that the book lacks still counts" {
  types: List<Text> = ["IRSF", "Wangiri"]
  var saved = SavedChoices<Text, Text> { urgent: ["Wangiri", "Gone", "Wangiri"] }
  expect saved.among([], types).allowance.urgent == [FraudType(1), none]
  expect saved.among([], []) == Choices(0, allowance: Allowance { urgent: [none] })
  saved.set_tick([], types, "Wangiri", false)
  saved.set_tick([], types, "IRSF", true)
  expect saved.urgent == some(["Gone", "IRSF"])
}

test "taking back the only tick leaves no trace of it" {
  types: List<Text> = ["IRSF"]
  var saved = SavedChoices<Text, Text> {}
  for is_ticked in [true, true, false] { saved.set_tick([], types, "IRSF", is_ticked) }
  expect saved == SavedChoices {}
  saved.urgent = ["Gone", "Gone"]
  saved.set_tick([], types, "Gone", false)
  expect saved == SavedChoices {}
}

test "only a tick for one of the book's types puts the names that the book lacks first" {
  (names, types): (List<Text>, List<Text>) = (["Geo"], ["A", "B", "C"])
  var saved = SavedChoices<Text, Text> { off: ["Geo", "Old"], urgent: ["C", "X", "B", "Y"] }
  saved.set_tick(names, types, "X", false)
  expect saved == SavedChoices { off: ["Geo", "Old"], urgent: ["C", "B", "Y"] }
  saved.set_tick(names, types, "A", true)
  expect saved == SavedChoices { off: ["Old", "Geo"], urgent: ["Y", "B", "C", "A"] }
}
