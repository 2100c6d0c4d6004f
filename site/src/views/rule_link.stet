import ../focus
import ../model/rules { Rule }

// A rule's name, which opens the rule in the inspector.
pub view RuleLink(rule: Rule) {
  <button class="plain rule-link" on.click={focus.inspect([rule])}>{rule.label}</button>
}
