import ../desk
import ../model/rules { Rule }
import ./inspector

// A rule's name, which opens the rule in the inspector.
pub view RuleLink(rule: Rule) {
  <button class="plain rule-link" on.click={inspector.open([rule])}>{desk.book.label(rule)}</button>
}
