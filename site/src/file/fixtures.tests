// Files for the tests.

pub const header = "case,rule,hour,verdict,type,loss,minutes"

pub const small_rows: List<Text> = [
  "A1,Velocity,5,fraud,Wangiri,900,",
  "A1,Legacy list,1,fraud,Wangiri,900,",
  "A1,Hotlist,1,fraud,Wangiri,900,",
  "A2,Legacy list,3,Fraud,PBX hack,4999.50,",
  "A2,Hotlist,3,Fraud,PBX hack,4999.50,",
  "A3,Velocity,9,fraud,PBX hack,1200,",
  `A3,"Spend, daily",6,fraud,PBX hack,1200,`,
  "B1,Velocity,0,false alarm,,,30",
  `B2,"Spend, daily",4,false alarm,,,48`,
  "B3,Geo,0,false alarm,,,18",
  "C1,Geo,7,,,,",
  "A3,Velocity,2,fraud,PBX hack,1200,",
]

pub fn file_of(rows: [Text]) -> Text { "{header}\n{rows.join("\n")}\n" }

pub fn small() -> Text { file_of(small_rows) }

// Replaces lines, where the header is line 1. An empty one is as good as gone.
pub fn small_with(lines: [(Int, Text)]) -> Text {
  var rows = copy small_rows
  for (line, row) in lines { rows[line - 2] = row }
  file_of(rows)
}

// The small file's rows reversed, with the columns in another order, one more, CR LF and a mark.
pub fn small_rearranged() -> Text {
  rows = small_rows.reversed().map(row => {
    (case, rest) = row.cut(',')
    "{rest else ""},\"a \"\"note\"\"\",{case}\r\n"
  })

  "\u{feff}RULE,Hour,verdict,Type,loss,minutes,notes,Case\r\n{rows.join("")}"
}

pub const wait_rows: List<Text> = [
  "P1,Velocity,1,fraud,IRSF,8000,",
  "P1,Spend,4,fraud,IRSF,8000,",
  "P2,Spend,2,fraud,IRSF,3000,",
  "S1,Credit,2,fraud,Subscription,700,",
  "S1,Spend,7,fraud,Subscription,700,",
  "W1,Burst,0,fraud,Wangiri,400,",
  "W1,Callback,0,fraud,Wangiri,400,",
  "W1,Spend,2,fraud,Wangiri,400,",
  "F1,Velocity,0,false alarm,,,120",
  "F2,Credit,0,false alarm,,,90",
  "F3,Burst,0,false alarm,,,60",
  "F4,Callback,0,false alarm,,,30",
]

pub fn wait_csv() -> Text { file_of(wait_rows) }

// This is wait.csv before anyone has reviewed P1 and P2.
pub fn fresh_csv() -> Text {
  file_of(["P1,Velocity,1,,,,", "P1,Spend,4,,,,", "P2,Spend,2,,,,"] + wait_rows[3..])
}

pub fn quotes_csv() -> Text {
  rows: List<Text> = [
    "{header},note",
    `F1,Geo,0,false alarm,,,30,"call back`,
    "P1,Geo,1,fraud,IRSF,9000,,",
    `F2,Geo,0,false alarm,,,20,tablet 10"`,
  ]
  "{rows.join("\n")}\n"
}

pub fn twins_csv() -> Text {
  file_of(["P1,Burst,0,fraud,IRSF,9000,", "P1,Callback,0,fraud,IRSF,9000,", "U1,Callback,0,,,,"])
}

pub fn largest() -> Text {
  var rows = List<Text>()
  for n in 1..=10_000 {
    finding = if n <= 1200 { "fraud,T{n % 12},100," } else { "false alarm,,,6" }
    for hour in 0..2 { rows.push("{n},R{(n + hour) % 60},{hour},{finding}") }
  }

  file_of(rows)
}

// Each name is as long as it may be, with nowhere to break it, and each amount as large.
pub fn longest_names() -> Text {
  var rows = List<Text>()
  for n in 0..40 {
    findings: List<Text> = ["fraud,{long("T{n % 4}")},10000000,", "false alarm,,,10000000", ",,,"]
    for rule in [n % 7, (n + 1) % 7] {
      rows.push("{long("C{n}")},{long("R{rule}")},10000000,{findings[n % 3]}")
    }
  }

  file_of(rows + ["{long("Waiting")},{long("R7")},0"])
}

pub fn long(start: Str) -> Text { start.pad_end(60, fill: 'W') }
