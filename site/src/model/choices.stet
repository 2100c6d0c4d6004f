// What the team has decided so far.
import ./allowance { Allowance }
import ./cases { Hours }
import ./list_facts
import ./rules { FraudType, Rule, RuleCount, first_rules, max_rules, max_types }

// A rule in `kept` is never proposed. It may be off as well, and is still kept when it comes back.
pub type Choices {
  pub readonly rule_count: RuleCount,
  pub readonly off: List<Rule> = [],
  pub readonly kept: List<Rule> = [],
  pub allowance: Allowance = Allowance {},
}
  // No rule is in a list twice.
  claim @off.all_distinct(rule => rule) and @kept.all_distinct(rule => rule)
  // Nor is one off that the book lacks.
  claim every rule in @off { Int(rule) < @rule_count }

pub fn Choices.new(
  rule_count: RuleCount,
  off: [Rule] = [],
  kept: [Rule] = [],
  allowance: Allowance = Allowance {},
) -> Choices {
  require off.all(rule => Int(rule) < rule_count)
  claim every rule: Rule { result.off.has(rule) == off.has(rule) }
  claim every rule: Rule { result.kept.has(rule) == kept.has(rule) }
  claim result.rule_count == rule_count and result.allowance == allowance

  var choices = Choices { rule_count, allowance }
  choices.switch_off(off)
  for rule in kept { choices.keep(rule) }
  choices
}

pub fn Choices.is_undecided(self, rule: Rule) -> Bool {
  Int(rule) < @rule_count and not @off.has(rule) and not @kept.has(rule)
}

pub fn Choices.count_on(self) -> Int {
  claim result + @off.size == @rule_count

  rules = first_rules(@rule_count)

  // Neither list has a repeat, and each has all of the other's rules, so they're the same size.
  spec listed = rules.filter(rule => @off.has(rule))
  proof pigeonhole(@off, rule => rule, listed)
  proof pigeonhole(listed, rule => rule, @off)
  rules.count(rule => not @off.has(rule))
}

pub fn Choices.switch_off(edit self, rules: [Rule]) {
  require rules.all(rule => Int(rule) < @rule_count)
  claim every rule: Rule { @off.has(rule) == ((old @off).has(rule) or rules.has(rule)) }
  claim @kept == old @kept and @allowance == old @allowance and @rule_count == old @rule_count

  for rule in rules { @off.push_unique(rule) }
}

pub fn Choices.switch_on(edit self, rules: [Rule]) {
  claim @off == (old @off).filter(rule => not rules.has(rule))
  claim @kept == old @kept and @allowance == old @allowance and @rule_count == old @rule_count

  @off.retain(rule => not rules.has(rule))
}

// A rule that's off stays off, since only its switch brings it back.
pub fn Choices.keep(edit self, rule: Rule) {
  claim @kept == if (old @kept).has(rule) { old @kept } else { old @kept + [rule] }
  claim @off == old @off and @allowance == old @allowance and @rule_count == old @rule_count

  @kept.push_unique(rule)
}

pub fn Choices.reconsider(edit self, rule: Rule) {
  claim @kept == (old @kept).filter(other => other != rule)
  claim @off == old @off and @allowance == old @allowance and @rule_count == old @rule_count

  @kept.retain(other => other != rule)
}

pub fn Choices.set_urgent(edit self, kind: FraudType, is_urgent: Bool) {
  claim every other: FraudType {
    @allowance.urgent.has(other)
      == if other == kind { is_urgent } else { (old @allowance).urgent.has(other) }
  }

  // A tick moves no switch.
  claim @off == old @off and @kept == old @kept and @rule_count == old @rule_count
  claim @allowance == Allowance { ..old @allowance, urgent: @allowance.urgent }

  if is_urgent {
    @allowance.urgent.push_unique(kind)
  } else {
    @allowance.urgent.retain(other => other != kind)
  }
}

// What's saved goes by name, so that it outlasts a change of rulebook. It may list a rule more than
// once, or one that the book lacks, and likewise a type. `names` are those of the book's rules, in
// order, and `type_names` those of its types.
pub data SavedChoices<Name, TypeName> {
  off: List<Name> = [],
  kept: List<Name> = [],
  allowance: Hours = 0,
  // This is none while nothing is ticked, so that the text is then what earlier releases wrote.
  urgent: List<TypeName>? = none,
}

fn SavedChoices.is_urgent<Name, TypeName: Equal + Copy + Owned>(self, name: TypeName) -> Bool {
  @urgent?.has(name) else false
}

// Returns the ticked names that aren't among the book's types.
pub fn SavedChoices.unconfirmed_ticks<Name, TypeName: Equal + Copy + Owned>(
  self,
  type_names: [TypeName],
) -> List<TypeName> {
  (@urgent else []).filter(name => not type_names.has(name))
}

// This goes by name, since the type of an unconfirmed tick has no position in the book.
pub fn SavedChoices.untick<Name: Equal + Copy + Owned, TypeName: Equal + Copy + Owned>(
  edit self,
  name: TypeName,
) {
  claim every other: TypeName {
    @is_urgent(other) == (other != name and (old self).is_urgent(other))
  }

  claim @off == old @off and @kept == old @kept and @allowance == old @allowance

  @set_ticks((@urgent else []).filter(other => other != name))
}

fn SavedChoices.set_ticks<Name, TypeName>(edit self, take names: List<TypeName>) {
  @urgent = if names.is_empty() { none } else { names }
}

pub fn SavedChoices.among<Name: Equal + Copy + Owned, TypeName: Equal + Copy + Owned>(
  self,
  names: [Name],
  type_names: [TypeName],
) -> Choices {
  require names.size <= max_rules, type_names.size <= max_types
  claim result.rule_count == names.size and result.allowance.hours == @allowance

  // A choice goes to the rule that has its name, and one for any other name counts for nothing.
  claim every rule: Rule {
    result.off.has(rule) == any name in @off { names.find(name) == Int(rule) }
  }

  claim every rule: Rule {
    result.kept.has(rule) == any name in @kept { names.find(name) == Int(rule) }
  }

  claim every kind: FraudType {
    result.allowance.urgent.has(kind)
      == (type_names.get(Int(kind)) is some(name) and @urgent is some(ticked) and ticked.has(name))
  }

  // A tick for any other type counts too, since an unreviewed case could be of that type.
  claim result.allowance.has_unconfirmed_tick
    == any name in @urgent else [] { not type_names.has(name) }

  has_unconfirmed_tick = not @unconfirmed_ticks(type_names).is_empty()
  kinds = List.filled_by(type_names.size, position => FraudType(position))
  urgent = kinds.filter(kind => @is_urgent(type_names[Int(kind)]))
  Choices(
    names.size,
    off: rules_named(@off, names),
    kept: rules_named(@kept, names),
    allowance: Allowance { hours: @allowance, urgent, has_unconfirmed_tick },
  )
}

fn rules_named<Name: Equal + Copy + Owned>(wanted: [Name], names: [Name]) -> List<Rule> {
  wanted.filter_map(name => names.find(name).map(position => Rule(position)))
}

// Takes in these choices for the book's rules and types, and goes on remembering those for others.
fn SavedChoices.record<Name: Equal + Copy + Owned, TypeName: Equal + Copy + Owned>(
  edit self,
  choices: Choices,
  names: [Name],
  type_names: [TypeName],
) {
  claim every name in old @off { names.has(name) or @off.has(name) }
  claim every name in old @kept { names.has(name) or @kept.has(name) }
  claim every name in (old @urgent) else [] { type_names.has(name) or @is_urgent(name) }

  if choices == @among(names, type_names) { return }
  @off = @off.filter(name => not names.has(name)) + choices.off.map(rule => names[Int(rule)])
  @kept = @kept.filter(name => not names.has(name)) + choices.kept.map(rule => names[Int(rule)])
  @allowance = choices.allowance.hours
  confirmed_ticks = choices.allowance.urgent.map(kind => type_names[Int(kind)])
  @set_ticks(@unconfirmed_ticks(type_names) + confirmed_ticks)
}

pub fn SavedChoices.change<Name: Equal + Copy + Owned, TypeName: Equal + Copy + Owned>(
  edit self,
  names: [Name],
  type_names: [TypeName],
  make_change: fn(edit Choices),
) {
  var choices = @among(names, type_names)
  make_change(edit choices)
  @record(choices, names, type_names)
}
