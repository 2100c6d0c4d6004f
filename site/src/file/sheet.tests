import ./fixtures { file_of, header, small, small_with }

fn rows_in(text: Str) -> List<Row> { read_rows(text).rows }

fn bad_rows_in(text: Str) -> (Int, List<BadRow>) {
  _ = read_rows(text) catch :bad_rows(bad) { return (bad.count, bad.first) }
  (0, [])
}

fn bad_lines(text: Str) -> List<Int> { bad_rows_in(text).1.map(bad => bad.line) }

test "the order and case of the columns, other columns and a byte-order mark change nothing" {
  expect rows_in(small()).size == 12
  expect rows_in(fixtures.small_rearranged()) == rows_in(small()).reversed()
}

test "lines may end as any spreadsheet ends them, and the last needn't" {
  text = small().replace("case", `"case"`).replace("\n", each("\n", "\r\n", "\r"))
  expect rows_in("{each("", "\u{feff}")}{each(text, "{text.trim()}")}") == rows_in(small())
}

test "empty rows and spaces around a value are ignored, and blank cells at the end may be left off" {
  text = "\n , \n {header.replace(",", " , ")},note,note\n\n,,,,,,,,,,,\n   \n,,,,,,,only a note\n"
    + " A1 , \" Spend, daily \" ,\t5\u{a0}, fraud , 5\" SIM , 9 \n"
  expect rows_in(text)
    == [Row { case: "A1", rule: "Spend, daily", hour: 5, finding: :fraud("5\" SIM", 9) }]
}

test "every missing or repeated column is named" {
  expect read_rows(small().replace(",minutes", "")) fails :columns([:minutes], [])
  expect read_rows("{header}, Rule\n") fails :columns([], [:rule])
  expect read_rows("case,case,rule,verdict,loss,minutes") fails :columns([:hour, :kind], [:case])
}

test "bad rows are given with their lines and reasons" {
  text = small_with([
    (3, "A1,Legacy list,1,fraud,Wangiri,950,"),
    (9, "B1,Velocity,0,closed,,,30"),
    (12, "C1,Geo,-7,,,,"),
  ])
  expect bad_lines(text) == [3, 9, 12]
  expect bad_rows_in(small() + "C1,Velocity,8,false alarm,,,10")
    == (1, [BadRow { line: 14, reason: "It disagrees with line 12 on the verdict of case C1." }])
}

test "a row has to agree with its case's first good row, on just the values that it needs" {
  text = file_of([
    "A,Geo,x,fraud,Other,1,",
    "A,Geo,0,fraud,Wangiri,899.50,1",
    "A,Geo,0,FRAUD,Wangiri,900,2",
    "A,Geo,0,fraud,wangiri,900,",
    "A,Geo,0,fraud,Wangiri,901,",
    "A,Geo,0,,Wangiri,900,",
    "a,Geo,0,false alarm,One,1,5",
    "a,Geo,0,false alarm,Other,2,5",
    "a,Geo,0,false alarm,,,6",
  ])
  expect bad_rows_in(text).1[1..].map(bad => "{bad.line}: {bad.reason}") == [
    "5: It disagrees with line 3 on the type of case A.",
    "6: It disagrees with line 3 on the loss of case A.",
    "7: It disagrees with line 3 on the verdict of case A.",
    "10: It disagrees with line 8 on the minutes of case a.",
  ]
}

test "all the bad rows are counted, and the first ten are given" {
  text = file_of(List.filled(25, "A,Geo,soon,,,,"))
  expect bad_rows_in(text).0 == 25 and bad_lines(text) == List.filled_by(10, n => n + 2)
}

test "line numbers count empty lines, and line breaks inside quotes" {
  text = "\n{header},note\n\nA,Geo,0,,,,,\"two\n\nmore\"\nB,Geo,x,,,,,\"one\nmore\"\nC,,0"
  expect bad_lines(text.replace("\n", each("\n", "\r\n", "\r"))) == [7, 9]
}

test "a misplaced quote or comma is a bad row, and hides no later one" {
  first = each(`A,"Geo,0,,,,`, `A,"Geo"x,0,,,,`, "A,Geo,0,fraud,Wangiri,1,200,")
  expect bad_lines(file_of([first, "B,Geo,0,,,,", "C,Geo,x,,,,"])) == [2, 4]
}

expect bad_lines("\"{small()}") == [1]

test "a row of several lines is found above the header too, and its breaks are counted in every cell" {
  text = "\"\n\"\n\n{header},note\n\"A\n\",Geo,0,,,,,\"\n\n\"\nB,Geo,0"
  expect read_rows(text).multiline.first.map(row => (row.first_line, row.last_line))
    == [(1, 2), (5, 8)]
}

test "a file with no alerts is refused" {
  expect read_rows(each("", "\u{feff}", "\n", "{header}\n,,,\n")) fails :no_alerts
}

test "a file may have 60 rules and 12 types, and one more is named ahead of any bad row" {
  full = file_of(List.filled_by(60, n => "{n},R{n},0,fraud,T{n % 12},1,"))
  expect rows_in(full + "A,R0,0,false alarm,Ignored,,5").size == 61
  expect read_rows(full + "A,r0,0,,,,\nbad") fails :too_many_rules
  expect read_rows(full + "A,R0,0,fraud,T12,1,\nbad") fails :too_many_types
}

test "a file may have 20,000 alerts" {
  set_time_limit(120s)
  full = fixtures.largest()
  expect rows_in(full + ",,,\n").size == 20_000
  expect read_rows(full + each("1,R1,0,fraud,T1,100,", "bad")) fails :too_many_alerts
}
