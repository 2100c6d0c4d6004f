// How figures and lists are written on the page.
import ./model/rules { Rule }

pub fn dollars(amount: Int) -> Text { "${amount.with_commas()}" }

// Writes a reviewer's time, to the nearest tenth of an hour.
pub fn work(minutes: Int) -> Text {
  tenths = (minutes + 3) / 6
  "{tenths / 10}.{tenths % 10} h"
}

// Rounds down, so that 100% means all.
pub fn percent(part: Int, whole: Int) -> Text {
  if whole == 0 { "0%" } else { "{part * 100 / whole}%" }
}

pub fn cases(count: Int) -> Text {
  "{count.with_commas()} {if count == 1 { "case" } else { "cases" }}"
}

pub fn names(rules: [Rule]) -> Text {
  quoted = rules.map(rule => "“{rule.label}”")
  if quoted.size < 2 { return quoted.join("") }
  "{quoted[..quoted.size - 1].join(", ")} and {quoted[quoted.size - 1]}"
}

expect cases(1) == "1 case" and cases(1200) == "1,200 cases"
expect names([:chargeback]) == "“Chargeback”"

expect names([:chargeback, :no_replies, :text_burst])
  == "“Chargeback”, “No replies” and “Text burst”"

expect dollars(1_234_567) == "$1,234,567"
expect work(0) == "0.0 h" and work(90) == "1.5 h" and work(598) == "10.0 h"
expect percent(999, 1000) == "99%" and percent(0, 0) == "0%"
