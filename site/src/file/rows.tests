fn row(line: Str) -> Row { read_row(line.split('|').list().map(cell => "{cell}")) }

fn reason(line: Str) -> Text {
  _ = row(line) catch bad { return bad.reason }
  "It was read."
}

test "a verdict is in any letter case, and takes only the values that it needs" {
  expect row("A1|Geo|5|FRAUD|Wangiri|900|junk")
    == Row { case: "A1", rule: "Geo", hour: 5, finding: :fraud("Wangiri", 900) }
  expect row("A1|Geo|5|False Alarm|{"x".repeat(99)}|junk|30").finding == :false_alarm(30)
  expect row("A1|Geo|5|{each("", "Unreviewed")}|Wangiri|900|-1").finding == :unreviewed
}

test "a row that lacks a value says which" {
  expect reason("|Geo|5||||") == "It has no case."
  expect reason("A1||5||||") == "It has no rule."
  expect reason("A1|Geo|||||") == "It has no hour."
  expect reason("A1|Geo|5|fraud||900|30") == "It has no type."
  expect reason("A1|Geo|5|fraud|Wangiri||30") == "It has no loss."
  expect reason("A1|Geo|5|false alarm|Wangiri|900|") == "It has no minutes."
}

test "no other word is taken for a verdict" {
  word = each("closed", "not fraud", "false", "false_alarm", "fraud?")
  expect reason("A1|Geo|5|{word}|Wangiri|900|30")
    == "The verdict must be “fraud”, “false alarm”, “unreviewed” or blank, not “{word}”."
}

test "hours and minutes are whole numbers from 0 to 10,000,000" {
  for good in [0, 10_000_000] {
    found = row("A1|Geo|{good}|false alarm|||{good}")
    expect found.hour == good and found.finding == :false_alarm(Amount(good))
  }

  bad = each("-7", "+7", "1.5", "1e3", "1,000", "10000001", "99999999999999999999999")
  wanted = "must be a whole number from 0 to 10,000,000, not “{bad}”."
  expect reason("A1|Geo|{bad}||||") == "The hour {wanted}"
  expect reason("A1|Geo|0|false alarm|||{bad}") == "The minutes {wanted}"
}

expect ["0", "0.49", "0.5", "2.50", "7.05", "4999.50", "10000000.49"].map(
  text => dollars_from(text)
) == [0, 0, 1, 3, 7, 5000, 10_000_000]

expect [
  "10000000.50", "10000001", "-0.10", "1.500", "1.", ".5", "1.-5", "$9", "1,200",
  "9223372036854775807.9",
].all(text => dollars_from(text) is none)

test "any loss is rounded half up" (cents: u32) {
  written = "{cents / 100}.{Int(cents % 100).zero_pad(2)}"
  expect dollars_from(written) == Amount.of((Int(cents) + 50) / 100)
}

test "a name has up to 60 characters, however many bytes they take" {
  name = each("x", "é", "📞").repeat(60)
  expect row("{name}|{name}|0|fraud|{name}|1|")
    == Row { case: name, rule: name, hour: 0, finding: :fraud(name, 1) }
  expect reason("{name}x|Geo|0||||") == "The case's name has over 60 characters."
  expect reason("A1|{name}x|0||||") == "The rule's name has over 60 characters."
  expect reason("A1|Geo|0|fraud|{name}x|1|") == "The type's name has over 60 characters."
}

expect reason("A1|Geo|{"x".repeat(5000)}||||").ends_with("not “{"x".repeat(60)}…”.")
