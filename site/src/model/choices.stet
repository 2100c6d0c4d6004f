// What the team has decided so far.
import ./cases { Hours }
import ./list_facts
import ./rules { Rule }

// A rule in `kept` is never proposed. It may be off as well, and is still kept when it comes back.
pub type Choices {
  pub readonly off: List<Rule> = [],
  pub readonly kept: List<Rule> = [],
  pub allowance: Hours = 0,
}
  // No rule is in a list twice.
  claim @off.all_distinct(rule => rule) and @kept.all_distinct(rule => rule)

pub fn Choices.new(off: [Rule] = [], kept: [Rule] = [], allowance: Hours = 0) -> Choices {
  claim every rule: Rule { result.off.has(rule) == off.has(rule) }
  claim every rule: Rule { result.kept.has(rule) == kept.has(rule) }
  claim result.allowance == allowance

  var choices = Choices { allowance }
  choices.switch_off(off)
  for rule in kept { choices.keep(rule) }
  choices
}

pub fn Choices.is_undecided(self, rule: Rule) -> Bool { not @off.has(rule) and not @kept.has(rule) }

pub fn Choices.count_on(self) -> Int {
  claim result + @off.size == Rule.all.size

  // Neither list has a repeat, and each has all of the other's rules, so they're the same size.
  spec listed = Rule.all.filter(rule => @off.has(rule))
  prove every i, rule in Rule.all { Int(rule) == i }
  proof list_facts.filter_keeps_distinct(Rule.all, rule => @off.has(rule), rule => rule)
  proof pigeonhole(@off, rule => rule, listed)
  proof pigeonhole(listed, rule => rule, @off)
  Rule.all.count(rule => not @off.has(rule))
}

pub fn Choices.switch_off(edit self, rules: [Rule]) {
  claim every rule: Rule { @off.has(rule) == ((old @off).has(rule) or rules.has(rule)) }
  claim @kept == old @kept and @allowance == old @allowance

  for rule in rules { @off.push_unique(rule) }
}

pub fn Choices.switch_on(edit self, rules: [Rule]) {
  claim @off == (old @off).filter(rule => not rules.has(rule))
  claim @kept == old @kept and @allowance == old @allowance

  @off.retain(rule => not rules.has(rule))
}

// A rule that's off stays off, since only its switch brings it back.
pub fn Choices.keep(edit self, rule: Rule) {
  claim @kept == if (old @kept).has(rule) { old @kept } else { old @kept + [rule] }
  claim @off == old @off and @allowance == old @allowance

  @kept.push_unique(rule)
}

pub fn Choices.reconsider(edit self, rule: Rule) {
  claim @kept == (old @kept).filter(other => other != rule)
  claim @off == old @off and @allowance == old @allowance

  @kept.retain(other => other != rule)
}

// What's saved may list a rule more than once. It's tidied as it's read, and not thrown away.
pub data SavedChoices { off: List<Rule> = [], kept: List<Rule> = [], allowance: Hours = 0 }

pub Choices is StandIn {
  fn stand_in(self) -> SavedChoices {
    SavedChoices { off: @off, kept: @kept, allowance: @allowance }
  }

  fn from_stand_in(take saved: SavedChoices) -> Choices? {
    Choices(off: saved.off, kept: saved.kept, allowance: saved.allowance)
  }
}
