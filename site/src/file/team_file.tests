import random
import ./fixtures { file_of, small }

fn content_of(text: Str) -> TeamFile { read_file(text).content }

test "rows are gathered into cases, and a rule that fires twice counts at its earliest hour" {
  file = content_of(small())
  expect file.alert_count == 12 and file.case_names == ["A1", "A2", "A3", "B1", "B2", "B3", "C1"]
  expect file.rule_names == ["Geo", "Hotlist", "Legacy list", "Spend, daily", "Velocity"]
  expect file.type_names == ["PBX hack", "Wangiri"]
  expect file.cases.map(case => case.verdict) == [
    :fraud(1, 900), :fraud(0, 5000), :fraud(0, 1200), :false_alarm(30), :false_alarm(48),
    :false_alarm(18), :unreviewed,
  ]
  expect file.cases[2].alerts == [Alert { rule: 4, hour: 2 }, Alert { rule: 3, hour: 6 }]
}

// These are different names that sort alike, so that any tie would show.
const names: List<Text> = ["geo 1", "Geo 1", "Géo 1", "geo 01"]
const findings: List<Text> = ["fraud,x,7,", "fraud,X,7,", "false alarm,,,7", ",,,"]

type Few = Int where 0 <= it <= 3
data Sketch { case: Few, rule: Few, hour: Few }

fn rows_from(sketches: [Sketch], verdicts: [Few; 4]) -> List<Text> {
  sketches.map(it => "{names[it.case]},{names[it.rule]},{it.hour},{findings[verdicts[it.case]]}")
}

test "the order of the rows leaves no trace" (
  one: Sketch,
  more: List<Sketch>,
  verdicts: [Few; 4],
  seed: u8,
) {
  var lines = rows_from([one] + more, verdicts), rng = random.new(seed)
  before = content_of(file_of(lines))
  rng.shuffle(edit lines)
  expect content_of(file_of(lines)) == before
}

test "each case has the verdict that was written, and each of its rules' earliest alert" (
  one: Sketch,
  more: List<Sketch>,
  verdicts: [Few; 4],
) {
  sketches = [one] + more
  file = content_of(file_of(rows_from(sketches, verdicts)))
  expect file.cases.size == Set.of(sketches.map(it => it.case)).size
  for case in file.cases {
    own = sketches.filter(it => names[it.case] == file.case_names[case.id])
    expect findings[verdicts[own[0].case]] == match case.verdict {
      :fraud(kind, loss) => "fraud,{file.type_names[Int(kind)]},{loss},"
      :false_alarm(minutes) => "false alarm,,,{minutes}"
      :unreviewed => ",,,"
    }

    earliest =
      own.filter(it => not own.any(other => other.rule == it.rule and other.hour < it.hour))
    expect case.alerts.map(alert => "{file.rule_names[Int(alert.rule)]} at {alert.hour}").sorted()
      == Set.of(earliest.map(it => "{names[it.rule]} at {it.hour}")).keys().sorted()
  }
}

test "a damaged file is read or refused, and never panics" (at: u16, cut: Few, put: Text) {
  start = Int(at) % (small().size - 3)
  text = "{small()[..start].utf8_lossy()}{put}{small()[start + cut..].utf8_lossy()}"
  file = content_of(text) catch _ { return }
  expect json.try_decode<TeamFile>(json.encode(file)) == file
}

test "a saved file whose cases don't fit its names can't be read" {
  saved = json.encode(content_of(small()))
  expect json.try_decode<TeamFile>(saved) == content_of(small())
  (from, to) = each((`,"Velocity"`, ""), (`,"Wangiri"`, ""), (`,"C1"`, ""), (`"id":1`, `"id":0`))
  expect json.try_decode<TeamFile>(saved.replace(from, to)) is none
}
