import ../actions
import ../desk
import ../model/credit
import ../model/impact
import ../model/lens { Lens }
import ../model/overlap
import ../model/rules { Rule }
import ../model/standing
import ../words
import ./inspector
import ./marks { Breakdown, StandingBadge }
import ./reviews

pub view RuleDetails(rule: Rule) {
  live is_off = desk.off.has(rule)
  live caught = credit.credit_for(desk.cases.list, rule, desk.off)
  live change = impact.impact_of(desk.cases.list, desk.off.filter(other => other != rule), [rule])

  if desk.book.entry(rule).trigger is some(trigger) { <p class="hint">"{trigger}."</p> }
  <p class="reason"><StandingBadge standing={desk.standing_of(rule)}/> " {reason_for(rule)}"</p>
  if desk.standing_of(rule) == :unproven {
    ids = reviews.holding_up(rule)
    <button class="primary" on.click={reviews.review_or_list(rule)}>
      if desk.shows_file {
        "List {ids.size.with_commas()}"
      } else if ids.size == 1 {
        "Review that case"
      } else {
        "Review those cases"
      }
    </button>
  }
  <div>
    <h3>"{if @is_off { "Would fire" } else { "Fires" }} on {words.cases(@caught.total())}"</h3>
    <Breakdown pieces={marks.credit_pieces(@caught)}/>
  </div>
  <div class="without">
    <h3>"Without it"</h3>
    <p>"{words.harm(@change)} {words.saving(@change)}"</p>
  </div>
  <button on.click={actions.set_switch(rule, is_on: @is_off)}>
    if @is_off { "Switch it back on" } else { "Switch it off" }
  </button>
  <Partners rule={rule}/>
}

fn reason_for(rule: Rule) -> Text {
  match desk.standing_of(rule) {
    :safe => "It can go along with every other rule that's marked safe."
    :kept => "It won't be proposed."
    :off => "These figures show what it would add to the rules that are on."
    :unproven => {
      waiting = words.cases(reviews.holding_up(rule).size)
      if covered_for_fraud(rule) is some(others) {
        "It's the cover for {others} in catching confirmed fraud, "
          + "and {waiting} that nobody has reviewed might need it too."
      } else {
        "No confirmed fraud needs it, but {waiting} that nobody has reviewed might."
      }
    }
    :needed => {
      harmed = standing.harmed_by(desk.cases.list, desk.choices, [rule])
      "It's needed to catch {words.cases(harmed.count(case => case.is_fraud()))} of fraud in time."
    }
    :cover => {
      covered = standing.conflicts_of(rule, desk.planned, desk.cases.list, desk.choices)
      others = if covered.is_empty() {
        "those marked safe"
      } else {
        words.names(desk.book.labels(covered))
      }

      "It could go by itself, but not along with {others}."
    }
  }
}

// Names the rules marked safe that a confirmed fraud would need this one to stand in for, if any.
fn covered_for_fraud(rule: Rule) -> Text? {
  if not standing.harms_fraud(desk.cases.list, desk.choices, desk.planned + [rule]) { return none }
  covered = standing.fraud_conflicts_of(rule, desk.planned, desk.cases.list, desk.choices)
  if covered.is_empty() { return "those marked safe" }

  names = words.names(desk.book.labels(covered))
  rest = desk.planned.filter(other => not covered.has(other))
  covers_more = standing.harms_fraud(desk.cases.list, desk.choices, rest + [rule])
  if covers_more { "{names} and others marked safe" } else { names }
}

// This is the keyboard's way to a cord, so it lists them all.
view Partners(rule: Rule) {
  live caught = Lens { rules: [rule] }.narrow(desk.cases, desk.off)
  live partners = overlap.overlaps_in(@caught.list, desk.off).filter(pair => pair.involves(rule))

  <div class="partners">
    <h3>"Fires most often with"</h3>
    if @partners.is_empty() { <p class="muted">"No other rule fires on its cases."</p> }
    for pair in @partners key pair.partner_of(rule) {
      <button class="plain" on.click={inspector.open([rule, pair.partner_of(rule)])}>
        <span>{desk.book.label(pair.partner_of(rule))}</span>
        " "
        <span class="muted">{words.cases(pair.shared)}</span>
      </button>
    }
  </div>
}
