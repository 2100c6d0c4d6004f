import ../actions
import ../desk
import ../model/cover { Covered }
import ../model/credit
import ../model/impact
import ../model/lens { Lens }
import ../model/overlap
import ../model/rules { Rule }
import ../words
import ./inspector
import ./marks { Breakdown, StandingBadge }
import ./reviews { Offer }

pub view RuleDetails(rule: Rule) {
  live is_off = desk.off.has(rule)
  live caught = credit.credit_for(desk.cases.list, rule, desk.off)
  live change = impact.impact_of(desk.cases.list, desk.off.filter(other => other != rule), [rule])

  if desk.book.entry(rule).trigger is some(trigger) { <p class="hint">"{trigger}."</p> }
  <p class="reason"><StandingBadge standing={desk.standing_of(rule)}/> " {reason_for(rule)}"</p>
  if desk.standing_of(rule) == :unproven { <Offer rule={rule} place={:inspector}/> }
  <div>
    <h3>"{if @is_off { "Would fire" } else { "Fires" }} on {words.cases(@caught.total())}"</h3>
    <Breakdown pieces={marks.credit_pieces(@caught)}/>
  </div>
  <div class="without">
    <h3>"Without it"</h3>
    <p>"{words.harm(@change)} {words.saving(@change)}"</p>
  </div>
  <button on.click={actions.set_switch(rule, is_on: @is_off)}>
    if @is_off { "Switch it back on" } else { "Switch it off" }
  </button>
  <Partners rule={rule}/>
}

fn reason_for(rule: Rule) -> Text {
  match desk.standing_of(rule) {
    :safe => "It can go along with every other rule that's marked safe."
    :kept => "It won't be proposed."
    :off => "These figures show what it would add to the rules that are on."
    :unproven => {
      waiting = words.cases(desk.holding_up(rule).size)
      covered = desk.covered_by(rule)
      if covered.is_empty() {
        "No confirmed fraud needs it, but {waiting} that nobody has reviewed might."
      } else {
        "It's the cover for {describe(covered)} in catching confirmed fraud, "
          + "and {waiting} that nobody has reviewed might need it too."
      }
    }
    :needed =>
      "It's needed to catch {words.cases(desk.count_frauds_needing(rule))} of fraud in time."
    :cover => "It could go by itself, but not along with {describe(desk.covered_by(rule))}."
  }
}

fn describe(covered: Covered) -> Text {
  if covered.named.is_empty() { return "those marked safe" }
  names = words.names(desk.book.labels(covered.named))
  if covered.has_others { "{names} and others marked safe" } else { names }
}

// This is the keyboard's way to a cord, so it lists them all.
view Partners(rule: Rule) {
  live caught = Lens { rules: [rule] }.narrow(desk.cases, desk.off)
  live partners = overlap.overlaps_in(@caught.list, desk.off).filter(pair => pair.involves(rule))

  <div class="partners">
    <h3>"Fires most often with"</h3>
    if @partners.is_empty() { <p class="muted">"No other rule fires on its cases."</p> }
    for pair in @partners key pair.partner_of(rule) {
      <button class="plain" on.click={inspector.open([rule, pair.partner_of(rule)])}>
        <span>{desk.book.label(pair.partner_of(rule))}</span>
        " "
        <span class="muted">{words.cases(pair.shared)}</span>
      </button>
    }
  </div>
}
