// The model knows a rule or a type of fraud by its position in a rulebook, which has the names.

pub const max_rules = 60
pub const max_types = 12

pub type Rule = distinct Int where 0 <= it < max_rules
pub type FraudType = distinct Int where 0 <= it < max_types
pub type RuleCount = Int where 0 <= it <= max_rules
pub type TypeCount = Int where 0 <= it <= max_types

// Returns all the rules of a book that has this many, in order.
pub fn first_rules(count: RuleCount) -> List<Rule> {
  claim result.size == count and result.all_distinct(rule => rule)
  claim every position, rule in result { Int(rule) == position }
  claim every rule: Rule { result.has(rule) == (Int(rule) < count) }

  List.filled_by(count, position => Rule(position))
}

// Choices are saved under a rule's `name`, and people read its `label`.
pub data RuleEntry { name: Text, label: Text, family: Text? = none, trigger: Text? = none }

// The page lists rules and types in this order, which also settles the plan's last tie.
pub data Rulebook { entries: List<RuleEntry>, types: List<Text> }
  where entries.size <= max_rules and types.size <= max_types

pub fn Rulebook.rules(self) -> List<Rule> { first_rules(@entries.size) }

pub fn Rulebook.entry(self, rule: Rule) -> read RuleEntry { @entries[Int(rule)] }

pub fn Rulebook.label(self, rule: Rule) -> Text { @entry(rule).label }

pub fn Rulebook.labels(self, rules: [Rule]) -> List<Text> { rules.map(rule => @label(rule)) }

pub fn Rulebook.type_label(self, kind: FraudType) -> Text { @types[Int(kind)] }
