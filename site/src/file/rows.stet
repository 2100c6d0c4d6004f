// One row of a team's file, which is one alert.

pub const max_amount = 10_000_000
pub const max_name_length = 60

pub type Column = case | rule | hour | verdict | kind | loss | minutes

pub fn Column.heading(self) -> Text {
  if self == :kind { "type" } else { @name }
}

pub type Amount = Size where it <= max_amount

// A verdict with the values that it needs, and no others.
pub type Finding = fraud(kind: Text, loss: Amount) | false_alarm(minutes: Amount) | unreviewed

pub data Row { case: Text, rule: Text, hour: Amount, finding: Finding }

pub data BadValue { reason: Text }

// `cells` are in the order of Column.all, with no spaces around them.
pub fn read_row(cells: [Text]) -> Row {
  Row {
    case: read_name(cells, :case),
    rule: read_name(cells, :rule),
    hour: read_whole(cells, :hour),
    finding: read_finding(cells),
  }
}

fn read_finding(cells: [Text]) -> Finding {
  verdict = cells[Int(Column.verdict)]
  match verdict.lower_ascii() {
    "fraud" => :fraud(read_name(cells, :kind), read_loss(cells))
    "false alarm" => :false_alarm(read_whole(cells, :minutes))
    "unreviewed" | "" => :unreviewed
    else => fail must_be(:verdict, "“fraud”, “false alarm”, “unreviewed” or blank", verdict)
  }
}

fn needed(cells: [Text], column: Column) -> Str {
  cell = cells[Int(column)]
  if cell.is_empty() { fail BadValue { reason: "It has no {column.heading()}." } }
  cell
}

fn read_name(cells: [Text], column: Column) -> Text {
  name = needed(cells, column)
  if name.char_count() > max_name_length {
    fail BadValue { reason: "The {column.heading()}'s name has over {max_name_length} characters." }
  }

  name
}

fn read_whole(cells: [Text], column: Column) -> Amount {
  cell = needed(cells, column)
  whole_from(cell)
    else fail must_be(column, "a whole number from 0 to {max_amount.with_commas()}", cell)
}

fn whole_from(text: Str) -> Amount? { Amount.of(try text.parse_digits(10)) }

fn read_loss(cells: [Text]) -> Amount {
  cell = needed(cells, :loss)
  dollars_from(cell) else fail must_be(
    :loss,
    "from 0 to {max_amount.with_commas()}, written like 1200 or 1200.50",
    cell,
  )
}

// A third decimal is refused, since 1.500 is how some countries write 1500.
fn dollars_from(text: Str) -> Amount? {
  (whole, some(cents)) = text.cut('.') else return whole_from(text)
  if cents.size > 2 or cents.parse_digits(10) is none { return none }
  Amount.of((try whole_from(whole)) + Int(cents[0] >= '5'))
}

fn must_be(column: Column, wanted: Str, found: Str) -> BadValue {
  start = found.first_bytes(max_name_length)
  shown = if start == found { "{found}" } else { "{start}…" }
  BadValue { reason: "The {column.heading()} must be {wanted}, not “{shown}”." }
}

// Returns the first column in which two findings differ.
pub fn Finding.difference_from(self, other: Finding) -> Column? {
  claim (result is none) == (self == other)

  if self == other { return none }
  match (self, other) {
    (:fraud(kind, _), :fraud(other_kind, _)) => if kind == other_kind { :loss } else { :kind }
    (:false_alarm(_), :false_alarm(_)) => :minutes
    else => :verdict
  }
}
