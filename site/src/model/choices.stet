// What the team has decided so far.
import ./allowance { Allowance }
import ./cases { Hours }
import ./list_facts
import ./rules { FraudType, Rule, RuleCount, first_rules, max_rules, max_types }

// A rule in `kept` is never proposed. It may be off as well, and is still kept when it comes back.
pub type Choices {
  pub readonly rule_count: RuleCount,
  pub readonly off: List<Rule> = [],
  pub readonly kept: List<Rule> = [],
  pub readonly allowance: Allowance = Allowance {},
}
  // No rule is in a list twice.
  claim @off.all_distinct(rule => rule) and @kept.all_distinct(rule => rule)
  // Nor is one off that the book lacks.
  claim every rule in @off { Int(rule) < @rule_count }

pub fn Choices.new(
  rule_count: RuleCount,
  off: [Rule] = [],
  kept: [Rule] = [],
  allowance: Allowance = Allowance {},
) -> Choices {
  require off.all(rule => Int(rule) < rule_count)
  claim every rule: Rule { result.off.has(rule) == off.has(rule) }
  claim every rule: Rule { result.kept.has(rule) == kept.has(rule) }
  claim result.rule_count == rule_count and result.allowance == allowance

  var choices = Choices { rule_count, allowance }
  choices.switch_off(off)
  for rule in kept { choices.keep(rule) }
  choices
}

pub fn Choices.is_undecided(self, rule: Rule) -> Bool {
  Int(rule) < @rule_count and not @off.has(rule) and not @kept.has(rule)
}

pub fn Choices.count_on(self) -> Int {
  claim result + @off.size == @rule_count

  rules = first_rules(@rule_count)

  // Neither list has a repeat, and each has all of the other's rules, so they're the same size.
  spec listed = rules.filter(rule => @off.has(rule))
  proof pigeonhole(@off, rule => rule, listed)
  proof pigeonhole(listed, rule => rule, @off)
  rules.count(rule => not @off.has(rule))
}

pub fn Choices.switch_off(edit self, rules: [Rule]) {
  require rules.all(rule => Int(rule) < @rule_count)
  claim every rule: Rule { @off.has(rule) == ((old @off).has(rule) or rules.has(rule)) }
  claim @kept == old @kept and @allowance == old @allowance and @rule_count == old @rule_count

  for rule in rules { @off.push_unique(rule) }
}

pub fn Choices.switch_on(edit self, rules: [Rule]) {
  claim @off == (old @off).filter(rule => not rules.has(rule))
  claim @kept == old @kept and @allowance == old @allowance and @rule_count == old @rule_count

  @off.retain(rule => not rules.has(rule))
}

// A rule that's off stays off, since only its switch brings it back.
pub fn Choices.keep(edit self, rule: Rule) {
  claim @kept == if (old @kept).has(rule) { old @kept } else { old @kept + [rule] }
  claim @off == old @off and @allowance == old @allowance and @rule_count == old @rule_count

  @kept.push_unique(rule)
}

pub fn Choices.reconsider(edit self, rule: Rule) {
  claim @kept == (old @kept).filter(other => other != rule)
  claim @off == old @off and @allowance == old @allowance and @rule_count == old @rule_count

  @kept.retain(other => other != rule)
}

pub fn Choices.allow_delay(edit self, hours: Hours) { @allowance.hours = hours }

// What's saved goes by name, so that it outlasts a change of rulebook. It may list a rule more than
// once, or one that the book lacks, and likewise a type. `names` are those of the book's rules, in
// order, and `type_names` those of its types.
pub data SavedChoices<Name, TypeName> {
  off: List<Name> = [],
  kept: List<Name> = [],
  allowance: Hours = 0,
  // This is none while nothing is ticked, so that the text is then what earlier releases wrote.
  urgent: List<TypeName>? = none,
}

pub fn SavedChoices.ticks<Name, TypeName: Copy + Owned>(self) -> List<TypeName> { @urgent else [] }

// Returns the ticked names that aren't among the book's types.
fn SavedChoices.unconfirmed_ticks<Name, TypeName: Equal + Copy + Owned>(
  self,
  type_names: [TypeName],
) -> List<TypeName> {
  @ticks().filter(name => not type_names.has(name))
}

fn SavedChoices.replace_ticks<Name, TypeName>(edit self, take names: List<TypeName>) {
  @urgent = if names.is_empty() { none } else { names }
}

pub fn SavedChoices.among<Name: Equal + Copy + Owned, TypeName: Equal + Copy + Owned>(
  self,
  names: [Name],
  type_names: [TypeName],
) -> Choices {
  require names.size <= max_rules, type_names.size <= max_types
  claim result.rule_count == names.size and result.allowance.hours == @allowance

  // A choice goes to the rule that has its name, and one for any other name counts for nothing.
  claim every rule: Rule {
    result.off.has(rule) == any name in @off { names.find(name) == Int(rule) }
  }

  claim every rule: Rule {
    result.kept.has(rule) == any name in @kept { names.find(name) == Int(rule) }
  }

  claim every kind: FraudType {
    result.allowance.urgent.has(kind)
      == (type_names.get(Int(kind)) is some(name) and @urgent is some(ticked) and ticked.has(name))
  }

  // A tick for any other type counts too, since an unreviewed case could be of that type.
  claim result.allowance.urgent.is_empty() == @ticks().is_empty()
  claim result.allowance.urgent.has(none)
    == any name in @urgent else [] { not type_names.has(name) }

  var urgent = List<FraudType?>()
  for position, name in type_names {
    if @ticks().has(name) { urgent.push(FraudType(position)) }
  }

  if not @unconfirmed_ticks(type_names).is_empty() { urgent.push(none) }
  Choices(
    names.size,
    off: rules_named(@off, names),
    kept: rules_named(@kept, names),
    allowance: Allowance { hours: @allowance, urgent },
  )
}

fn rules_named<Name: Equal + Copy + Owned>(wanted: [Name], names: [Name]) -> List<Rule> {
  wanted.filter_map(name => names.find(name).map(position => Rule(position)))
}

spec fn are_named<Name: Equal + Copy + Owned>(rules: [Rule], saved: [Name], names: [Name]) -> Bool {
  names.size <= max_rules and every rule: Rule {
    rules.has(rule) == any name in saved { names.find(name) == Int(rule) }
  }
}

fn names_to_save<Name: Equal + Copy + Owned>(
  rules: [Rule],
  names: [Name],
  saved: [Name],
) -> List<Name> {
  // Rules that were read from these saved names, and haven't changed, give the same names back.
  claim if are_named(rules, saved, names) {
    every name: Name { result.has(name) == saved.has(name) }
  }

  prove if are_named(rules, saved, names) {
    every name in saved {
      if names.find(name) is some(position) { rules.has(Rule(position)) }
    }
  }

  saved.filter(name => not names.has(name)) + rules.map(rule => names[Int(rule)])
}

// Takes in these choices for the book's rules, and goes on remembering those for others. In each
// list, the names that the book lacks are put first.
fn SavedChoices.record<Name: Equal + Copy + Owned, TypeName: Equal + Copy + Owned>(
  edit self,
  choices: Choices,
  names: [Name],
  type_names: [TypeName],
) {
  claim every name in old @off { names.has(name) or @off.has(name) }
  claim every name in old @kept { names.has(name) or @kept.has(name) }
  claim every name: TypeName { @ticks().has(name) == (old self).ticks().has(name) }

  @off = names_to_save(choices.off, names, @off)
  @kept = names_to_save(choices.kept, names, @kept)
  @allowance = choices.allowance.hours
  @replace_ticks(@unconfirmed_ticks(type_names) + type_names.filter(name => @ticks().has(name)))
}

pub fn SavedChoices.change<Name: Equal + Copy + Owned, TypeName: Equal + Copy + Owned>(
  edit self,
  names: [Name],
  type_names: [TypeName],
  make_change: fn(edit Choices),
) {
  before = @among(names, type_names)
  var choices = copy before
  make_change(edit choices)
  if choices != before { @record(choices, names, type_names) }
}

// A tick is changed by its name, since its type may have no position in the book.
pub fn SavedChoices.set_tick<Name: Equal + Copy + Owned, TypeName: Equal + Copy + Owned>(
  edit self,
  names: [Name],
  type_names: [TypeName],
  name: TypeName,
  is_ticked: Bool,
) {
  claim every other: TypeName {
    @ticks().has(other) == if other == name { is_ticked } else { (old self).ticks().has(other) }
  }

  // A tick moves no switch.
  claim every rule: Name { @off.has(rule) == (old @off).has(rule) }
  claim every rule: Name { @kept.has(rule) == (old @kept).has(rule) }
  claim type_names.has(name) or (@off == old @off and @kept == old @kept)
  claim @allowance == old @allowance

  if @ticks().has(name) == is_ticked { return }

  // Any change to one of the book's own rules or types puts the saved lists in order.
  if type_names.has(name) { @record(@among(names, type_names), names, type_names) }
  others = @ticks().filter(other => other != name)
  @replace_ticks(if is_ticked { others + [name] } else { others })
}
