// A team's own cases, gathered from the rows of its file. Everything is put in order by name, so
// that the order of the rows leaves no trace.
import json { Json }
import ../alphabet
import ../model/caseload { Caseload }
import ../model/cases { Alert, Case, Verdict }
import ../model/rules { FraudType, Rule, RuleEntry, Rulebook, max_rules, max_types }
import ./excerpt { Excerpt }
import ./rows { Finding, Row }
import ./sheet { MultilineRow }

// A case's id is its position in `case_names`, and likewise for a rule and a type.
pub type TeamFile {
  pub readonly alert_count: Size,
  pub readonly rule_names: List<Text>,
  pub readonly type_names: List<Text>,
  pub readonly case_names: List<Text>,
  cases: List<Case>,
}
  claim @rule_names.size <= max_rules and @type_names.size <= max_types
  claim @cases.size == @case_names.size
  claim every position, case in @cases { case.id == position }
  claim every case in @cases { is_named(case, @rule_names.size, @type_names.size) }

pub TeamFile is Json

fn is_named(case: Case, rule_count: Int, type_count: Int) -> Bool {
  if case.verdict is :fraud(kind, _) and Int(kind) >= type_count { return false }
  case.alerts.all(alert => Int(alert.rule) < rule_count)
}

// The rows that run over several lines are apart from the file, since they aren't saved with it.
pub data Reading { content: TeamFile, multiline: Excerpt<MultilineRow> }

pub fn read_file(text: Str) -> Reading {
  found = sheet.read_rows(text)
  Reading { content: gather(found.rows), multiline: found.multiline }
}

fn gather(all: [Row]) -> TeamFile {
  proved require sheet.is_good(all)
  proved require sheet.rule_names(all).size <= max_rules and sheet.type_names(all).size <= max_types

  // Each name in the rows is just one case, and there are no other cases.
  claim result.alert_count == all.size and result.case_names.all_distinct(name => name)
  claim every row in all { result.case_names.has(row.case) }
  claim every name in result.case_names {
    any row in all { row.case == name }
  }

  // A case has the verdict that each of its rows gives it.
  claim every id, name in result.case_names {
    every row in all {
      row.case != name or says(row.finding, result.cases[id].verdict, result.type_names)
    }
  }

  (rule_names, type_names) = (sheet.rule_names(all), sheet.type_names(all))
  by_case = all.group_by(row => row.case)
  case_names = alphabet.in_order(by_case.keys())
  cases = List.filled_by(
    case_names.size,
    id => case_from(id, by_case[case_names[id]], rule_names, type_names),
  )
  TeamFile { alert_count: all.size, rule_names, type_names, case_names, cases }
}

spec fn says(finding: Finding, verdict: Verdict, type_names: [Text]) -> Bool {
  match (finding, verdict) {
    (:fraud(name, written), :fraud(kind, loss)) =>
      type_names.get(Int(kind)) == name and loss == written
    (:false_alarm(written), :false_alarm(minutes)) => minutes == written
    (:unreviewed, :unreviewed) => true
    else => false
  }
}

fn case_from(id: Int, own: [Row], rule_names: [Text], type_names: [Text]) -> Case {
  claim result.id == id and is_named(result, rule_names.size, type_names.size)
  claim own.size > 0 and says(own[0].finding, result.verdict, type_names)

  Case {
    id,
    verdict: verdict_from(own[0].finding, type_names),
    alerts: alerts_from(own, rule_names),
  }
}

fn verdict_from(finding: Finding, type_names: [Text]) -> Verdict {
  match finding {
    :fraud(kind, loss) => :fraud(FraudType(type_names.find(kind) else panic("it's listed")), loss)
    :false_alarm(minutes) => :false_alarm(minutes)
    :unreviewed => :unreviewed
  }
}

// Returns each rule's earliest alert, with the soonest first.
fn alerts_from(own: [Row], rule_names: [Text]) -> List<Alert> {
  claim every alert in result { Int(alert.rule) < rule_names.size }

  var alerts = List<Alert>()
  for position, name in rule_names {
    hour = own.filter_map(row => if row.rule == name { row.hour } else { none }).min() else continue
    alerts.push(Alert { rule: Rule(position), hour })
  }

  alerts.sorted_by(alert => alert.hour)
}

pub fn TeamFile.caseload(self) -> Caseload { Caseload(@cases) }

pub fn TeamFile.rulebook(self) -> Rulebook {
  Rulebook { entries: @rule_names.map(name => RuleEntry { name, label: name }), types: @type_names }
}
