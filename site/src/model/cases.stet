// A case is one suspicious episode on one line, with every alert that it raised.
import ./rules { FraudType, Rule }

// Time is counted in whole hours from the start of the episode.
pub type Hours = Size
pub type Dollars = Size
pub type Minutes = Size

// A fraud's loss is what it costs if nobody stops it. A false alarm's minutes are what a reviewer
// spent clearing it. An unreviewed case has neither, so no total can include a guess about it.
pub type Verdict =
  | fraud(kind: FraudType, loss: Dollars)
  | false_alarm(minutes: Minutes)
  | unreviewed

pub data Alert { rule: Rule, hour: Hours }
pub data Case { key id: Int, verdict: Verdict, alerts: List<Alert> } where alerts.size > 0

// What happens to a case when some rules are off, compared with having them all on.
pub type Outcome = unchanged | later | dropped

pub fn Case.is_fraud(self) -> Bool { @verdict is :fraud(_, _) }

pub fn Case.is_false_alarm(self) -> Bool { @verdict is :false_alarm(_) }

pub fn Case.is_unreviewed(self) -> Bool { @verdict is :unreviewed }

// A case is suspect until a reviewer has cleared it.
pub fn Case.is_suspect(self) -> Bool {
  claim result == (@is_fraud() or @is_unreviewed())

  not @is_false_alarm()
}

pub fn Case.loss(self) -> Dollars {
  if @verdict is :fraud(_, loss) { loss } else { 0 }
}

pub fn Case.wasted_minutes(self) -> Minutes {
  if @verdict is :false_alarm(minutes) { minutes } else { 0 }
}

pub fn Case.has_fired(self, rule: Rule) -> Bool { @alerts.any(alert => alert.rule == rule) }

pub fn Case.has_fired_any(self, rules: [Rule]) -> Bool { rules.any(rule => @has_fired(rule)) }

// Returns the rules that fired and are still on. One that fired twice is listed once.
pub fn Case.rules_on(self, off: [Rule]) -> List<Rule> {
  claim result.all_distinct(rule => rule)
  claim every rule: Rule { result.has(rule) == (@has_fired(rule) and not off.has(rule)) }

  var found = List<Rule>()
  for alert in @alerts {
    if not off.has(alert.rule) { found.push_unique(alert.rule) }
  }

  found
}

// Returns the hour of the earliest alert from a rule that's still on, or none if there isn't one.
pub fn Case.detected_at(self, off: [Rule]) -> Hours? {
  claim (result is none) == every alert in @alerts { off.has(alert.rule) }
  claim if result is some(hour) {
    any alert in @alerts { not off.has(alert.rule) and alert.hour == hour }
  }

  claim if result is some(hour) {
    every alert in @alerts { off.has(alert.rule) or hour <= alert.hour }
  }

  var earliest: Hours? = none
  for alert in @alerts {
    if off.has(alert.rule) { continue }
    earliest = min(alert.hour, earliest else alert.hour)
  }

  earliest
}

// Returns the hour at which the case is detected with every rule on.
pub fn Case.first_hour(self) -> Hours {
  claim any alert in @alerts { alert.hour == result }
  claim every alert in @alerts { result <= alert.hour }

  @detected_at([]) else panic("a case has at least one alert")
}

pub fn Case.outcome(self, off: [Rule]) -> Outcome {
  claim (result == :dropped) == every alert in @alerts { off.has(alert.rule) }
  claim (result == :unchanged)
    == any alert in @alerts { not off.has(alert.rule) and alert.hour == @first_hour() }

  hour = @detected_at(off) else return :dropped
  if hour > @first_hour() { :later } else { :unchanged }
}

// Returns how many hours later the case is detected. One that's dropped is missed, and not delayed.
pub fn Case.delay(self, off: [Rule]) -> Hours {
  claim (result > 0) == (@outcome(off) == :later)
  claim if @detected_at(off) is some(hour) { result == hour - @first_hour() }

  hour = @detected_at(off) else return 0
  hour - @first_hour()
}
