// Reads all of a file's rows, or says why it's refused.
import csv
import unicode
import ../alphabet
import ../model/rules { max_rules, max_types }
import ./excerpt { Excerpt }
import ./rows { BadValue, Column, Finding, Row }

pub const max_alerts = 20_000
pub const max_bytes = 10_000_000

pub data BadRow { line: Int, reason: Text }

pub type Refusal =
  | too_large
  | not_text
  | columns(missing: List<Column>, repeated: List<Column>)
  | no_alerts
  | too_many_alerts
  | too_many_rules
  | too_many_types
  | bad_rows(Excerpt<BadRow>)

// A row that runs over several lines may have a long note, or stray quotes that hide other rows.
pub data MultilineRow { first_line: Int, last_line: Int }

pub data Sheet { rows: List<Row>, multiline: Excerpt<MultilineRow> }

// The rows are within the limits, and those of one case all say the same about it.
pub spec fn is_good(all: [Row]) -> Bool {
  1 <= all.size <= max_alerts and every one in all {
    every other in all { one.case != other.case or one.finding == other.finding }
  }
}

pub fn read_rows(text: Str) -> Sheet {
  claim if succeeds { is_good(result.rows) }
  claim if succeeds {
    rule_names(result.rows).size <= max_rules and type_names(result.rows).size <= max_types
  }

  var header: Header? = none, tally = Tally {}, multiline = Excerpt<MultilineRow> {}
  for_each_row(text, (line, found) => {
    match found {
      :broken(reason) => {
        tally.refuse(line, reason)
        if header is none { fail Refusal.bad_rows(tally.bad) }
      }
      :cells(cells) => {
        breaks = count_breaks(cells)
        if breaks > 0 {
          multiline.add(MultilineRow { first_line: line, last_line: line + breaks })
        }

        if header is some(known) {
          tally.read(line, cells, known) catch BadValue(bad) { tally.refuse(line, bad.reason) }
        } else if not is_blank(cells) {
          header = Header(cells)
        }
      }
    }

    // This limit is checked after each row, so that the rest of a huge file needn't be read.
    if tally.count_alerts() > max_alerts { fail Refusal.too_many_alerts }
  })

  Sheet { rows: tally.finish(), multiline }
}

fn count_breaks(cells: [Text]) -> Int { cells.sum(cell => cell.bytes.count(byte => byte == '\n')) }

type Found = cells([Text]) | broken(reason: Text)

// A quoted cell may have line breaks, so a row goes by the line that it starts on. A misplaced
// quote costs only its own row, so that the bad rows after it are still counted.
fn for_each_row(text: Str, visit: fn(Int, Found) fails Refusal) {
  in_lines = text.replace("\r\n", "\n").replace("\r", "\n")
  strict = csv.repair(in_lines, ',', csv.Leniency { quotes: :allow_bare, trim_around_quotes: true })
  var reader = csv.line_reader(','), lines = strict.split('\n')
  (reader.reread_after_error, reader.max_row_bytes) = (true, strict.size + 2)
  loop {
    step = if reader.reread_next() is some(again) {
      again
    } else if lines.next() is some(line) {
      reader.add_line(line)
    } else if reader.is_mid_row() {
      reader.end()
    } else {
      break
    }

    match step {
      :row => visit(reader.line, :cells(reader.row))
      :invalid(kind) => visit(reader.line, :broken("It isn't CSV: {kind.message()}."))
      :need_input => {}
    }
  }
}

fn is_blank(cells: [Text]) -> Bool { cells.all(cell => unicode.trim(cell).is_empty()) }

// `places` has the position of each of Column.all, among the header's `width` cells.
data Header { places: List<Int>, width: Int }

fn Header.new(cells: [Text]) -> Header {
  names = cells.map(cell => unicode.trim(cell).lower_ascii())
  missing = Column.all.filter(column => not names.has(column.heading()))
  repeated =
    Column.all.filter(column => names.find(column.heading()) != names.find_last(column.heading()))
  if not missing.is_empty() or not repeated.is_empty() { fail Refusal.columns(missing, repeated) }
  Header {
    places: Column.all.filter_map(column => names.find(column.heading())),
    width: cells.size,
  }
}

// The rows that have been read so far. `firsts` has the line and finding of each case's first good
// row.
type Tally {
  good: List<Row> = [],
  firsts: Map<Text, (Int, Finding)> = Map(),
  bad: Excerpt<BadRow> = Excerpt {},
}
  claim every row in @good {
    @firsts.get(row.case) is some((_, finding)) and finding == row.finding
  }

fn Tally.count_alerts(self) -> Int { @good.size + @bad.count }

fn Tally.read(edit self, line: Int, cells: [Text], header: Header) {
  // Even a blank cell too many may be the only sign that a loss of 1,200 was split in two.
  if cells.size > header.width and not is_blank(cells) {
    fail BadValue {
      reason: "It has more values than the header. Put quotes around one that has a comma.",
    }
  }

  // A spreadsheet may leave off the blank cells at the end of a row.
  wanted = header.places.map(place => "{unicode.trim(cells.get(place) else "")}")
  if not is_blank(wanted) { @add(line, rows.read_row(wanted)) }
}

fn Tally.add(edit self, line: Int, take row: Row) {
  if @firsts.get(row.case) is some((first_line, finding)) {
    if row.finding.difference_from(finding) is some(column) {
      fail BadValue {
        reason: "It disagrees with line {first_line} on the {column.heading()} of case {row.case}.",
      }
    }
  } else {
    @firsts[row.case] = (line, row.finding)
  }

  @good.push(row)
}

fn Tally.refuse(edit self, line: Int, reason: Str) { @bad.add(BadRow { line, reason }) }

fn Tally.finish(self) -> List<Row> {
  proved require @count_alerts() <= max_alerts

  // One bad row is enough for none to be used.
  claim if succeeds { @bad.count == 0 and result == @good and is_good(result) }

  if rule_names(@good).size > max_rules { fail Refusal.too_many_rules }
  if type_names(@good).size > max_types { fail Refusal.too_many_types }
  if @bad.count > 0 { fail Refusal.bad_rows(@bad) }
  if @good.is_empty() { fail Refusal.no_alerts }
  @good
}

pub fn rule_names(all: [Row]) -> List<Text> { alphabet.in_order(all.map(row => row.rule)) }

pub fn type_names(all: [Row]) -> List<Text> {
  alphabet.in_order(all.filter_map(row => if row.finding is :fraud(kind, _) { kind } else { none }))
}
