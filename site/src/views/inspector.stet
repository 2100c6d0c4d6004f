// A closer look at one rule or a pair, over all of the cases. It takes the adviser's place.
import icons { Icon }
import ../desk
import ../focus
import ../model/rules { Rule }
import ./cant_wait { TickedTypes }
import ./pair_details { PairDetails }
import ./rule_details { RuleDetails }

// Taking the focus scrolls the panel into view when it's opened from far down the page.
pub fn open(rules: [Rule]) {
  focus.inspect(rules)
  Window.focus("inspector-title")
}

pub fn toggle(rules: [Rule]) {
  if focus.picked.rules == rules { close() } else { open(rules) }
}

// Hands the keyboard's focus back to the rule's place on the switchboard.
pub fn close() {
  rule = copy focus.picked.rules.first() else return
  focus.inspect([])
  Window.focus("inspect-{Int(rule)}")
}

pub view Inspector(rules: [Rule]) {
  <section class="panel" id="inspector" aria-labelledby="inspector-title">
    <header>
      <h2 id="inspector-title" tabindex="-1">{desk.book.labels(rules).join(" + ")}</h2>
      <button
        class="ghost icon small"
        aria-label="Back to proposals"
        data-tip="Back to proposals"
        data-tip-keys="Esc"
        on.click={close()}
      >
        <Icon name={icons.x}/>
      </button>
    </header>
    <TickedTypes/>
    match rules {
      [rule] => <RuleDetails rule={rule}/>
      [one, other] => <PairDetails one={one} other={other}/>
      else => {}
    }
  </section>
}
