// How figures and lists are written on the page.
import ./file/team_file { TeamFile }
import ./model/cases { Verdict }
import ./model/impact { Impact }
import ./model/ledger { LateUrgent }
import ./model/rules { Rulebook }

pub fn dollars(amount: Int) -> Text { "${amount.with_commas()}" }

// Writes a reviewer's time, to the nearest tenth of an hour.
pub fn work(minutes: Int) -> Text {
  tenths = (minutes + 3) / 6
  "{tenths / 10}.{tenths % 10} h"
}

pub fn cases(count: Int) -> Text { count.with_noun("case") }

pub fn contents(file: TeamFile) -> Text {
  (alerts, rules) = (file.alert_count.with_noun("alert"), file.rule_names.size.with_noun("rule"))
  "{alerts}, {cases(file.case_names.size)} and {rules}"
}

pub fn names(labels: [Text]) -> Text {
  quoted = labels.map(label => "“{label}”")
  if quoted.size < 2 { return quoted.join("") }
  "{quoted[..quoted.size - 1].join(", ")} and {quoted[quoted.size - 1]}"
}

pub fn verdict(found: Verdict, book: Rulebook) -> Text {
  match found {
    :fraud(kind, _) => {
      // A team may call a type anything, and it mustn't pass for another verdict.
      label = book.type_label(kind)
      if label.lower_ascii() is "false alarm" | "unreviewed" { "Fraud ({label})" } else { label }
    }
    :false_alarm(_) => "False alarm"
    :unreviewed => "Unreviewed"
  }
}

pub fn saving(impact: Impact) -> Text {
  if impact.false_alarms_gone == 0 { return "Saves no review work." }
  gone = impact.false_alarms_gone.with_noun("false alarm")
  "Ends {gone}, and saves {work(impact.minutes_saved)} of review."
}

pub fn harm(impact: Impact) -> Text {
  var sentences = List<Text>()
  if impact.missed > 0 {
    sentences.push("Misses {cases(impact.missed)} of fraud, worth {dollars(impact.loss)}.")
  }

  if impact.unreviewed_dropped > 0 {
    sentences.push("Drops {impact.unreviewed_dropped} unreviewed.")
  }

  if impact.delayed > 0 { sentences.push("Catches {impact.delayed} later.") }
  if sentences.is_empty() { "Nothing is missed or delayed." } else { sentences.join(" ") }
}

// Each sentence ends with a space, since the warning goes on.
pub fn late_urgent(late: LateUrgent) -> Text {
  frauds = match late.frauds {
    0 => ""
    1 => "1 fraud that can't wait is caught later. "
    else => "{late.frauds.with_commas()} frauds that can't wait are caught later. "
  }

  unreviewed = match late.unreviewed {
    0 => ""
    1 => "1 unreviewed case is seen later, and could be of a ticked type. "
    else => "{late.unreviewed.with_commas()} unreviewed cases are seen later, and could be of a ticked type. "
  }

  frauds + unreviewed
}

pub fn fraud_only(unreviewed: Int) -> Text {
  match unreviewed {
    0 => "Confirmed fraud only."
    1 => "Confirmed fraud only. 1 unreviewed case isn't shown, and it could be fraud."
    else =>
      "Confirmed fraud only. {unreviewed} unreviewed cases aren't shown, and any could be fraud."
  }
}

expect harm(Impact { unreviewed_dropped: 2 }) == "Drops 2 unreviewed."

expect late_urgent(LateUrgent { frauds: 0, unreviewed: 1200 })
  == "1,200 unreviewed cases are seen later, and could be of a ticked type. "

expect cases(1) == "1 case" and cases(1200) == "1,200 cases"
expect names(["Chargeback"]) == "“Chargeback”"

expect names(["Chargeback", "No replies", "Text burst"])
  == "“Chargeback”, “No replies” and “Text burst”"

expect dollars(1_234_567) == "$1,234,567"
expect work(0) == "0.0 h" and work(90) == "1.5 h" and work(598) == "10.0 h"
