// Short ways to write cases by hand, and to build overlapping ones from generated values.
import ./allowance { Allowance }
import ./cases { Alert, Case, Dollars, Hours, Minutes, Verdict }
import ./rules { FraudType, Rule }

// Most tests need only a few rules, and don't care which.
pub const a = Rule(0)
pub const b = Rule(1)
pub const c = Rule(2)
pub const d = Rule(3)

fn case_with(verdict: Verdict, alerts: [(Rule, Hours)]) -> Case {
  Case { id: 0, verdict, alerts: alerts.map(((rule, hour)) => Alert { rule, hour }) }
}

// Nor do they need more than two types of fraud.
pub const usual_type = FraudType(1)
pub const other_type = FraudType(0)

pub fn fraud(loss: Dollars, alerts: [(Rule, Hours)], kind: FraudType = usual_type) -> Case {
  case_with(:fraud(kind, loss), alerts)
}

pub fn false_alarm(minutes: Minutes, alerts: [(Rule, Hours)]) -> Case {
  case_with(:false_alarm(minutes), alerts)
}

pub fn unreviewed(alerts: [(Rule, Hours)]) -> Case { case_with(:unreviewed, alerts) }

pub fn within(hours: Hours, urgent: [FraudType] = []) -> Allowance {
  Allowance { hours, urgent: urgent.map(kind => some(kind)) }
}

// Gives each case an id of its own, as the functions that count cases require.
pub fn numbered(cases: [Case]) -> List<Case> {
  List.filled_by(cases.size, id => Case { ..cases[id], id })
}

// With only four rules and a few hours, generated cases often overlap and tie.
pub type Few = Int where 0 <= it <= 3
pub type SmallAmount = Size where it <= 20
pub type Finding = fraud | other_fraud | false_alarm | unreviewed
pub data Sketch { finding: Finding, amount: SmallAmount, alert: (Few, Few), more: List<(Few, Few)> }

pub fn rules_from(numbers: [Few]) -> List<Rule> { numbers.map(number => Rule(number)) }

pub fn types_from(numbers: [Few]) -> List<FraudType> { numbers.map(number => FraudType(number)) }

pub fn cases_from(sketches: [Sketch]) -> List<Case> {
  numbered(sketches.map(sketch => {
    numbers = [sketch.alert] + sketch.more.first_items(2)
    alerts = numbers.map(((rule, hour)) => (Rule(rule), Hours(hour)))
    match sketch.finding {
      :fraud => fraud(sketch.amount, alerts)
      :other_fraud => fraud(sketch.amount, alerts, kind: other_type)
      :false_alarm => false_alarm(sketch.amount, alerts)
      :unreviewed => unreviewed(alerts)
    }
  }))
}
