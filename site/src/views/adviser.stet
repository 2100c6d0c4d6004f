// Proposes one retirement at a time, with the evidence for it and the steps that would follow.
import icons { Icon }
import ../actions
import ../desk
import ../model/impact { Impact, Proposal }
import ../model/rules { Rule }
import ../words
import ./cant_wait { CantWait }
import ./double_click
import ./reviews { Backlog }
import ./rule_link { RuleLink }
import ./warning { Warning }

const allowances: List<Size> = [0, 2, 6, 24]

live proposals = impact.proposals_for(desk.cases.list, desk.off, desk.planned)

action decide(rule: Rule, retires: Bool) {
  skip if running

  if retires { actions.switch_off([rule]) } else { actions.keep(rule) }
  await double_click.wait_out()
}

pub view Adviser() {
  <section class="panel" id="adviser" tabindex="-1" aria-labelledby="adviser-title">
    <h2 id="adviser-title">"What to retire next"</h2>
    <p class="hint">"One rule at a time, with the rest rechecked after each."</p>
    <Allowance/>
    <CantWait/>
    if not desk.is_safe { <Warning/> }
    if @proposals.first() is some(next) {
      <NextProposal next={next}/>
    } else {
      <Finished/>
    }
    if @proposals.size > 1 { <Queue later={@proposals[1..]}/> }
    <Backlog/>
    if not desk.rules_that_are(:kept).is_empty() { <KeptRules/> }
  </section>
}

view Finished() {
  live minutes = desk.totals.wasted_minutes

  <div class="proposal finished" role="status">
    <h3>"No more can safely go"</h3>
    <p>
      "With {desk.off.size.with_noun("rule")} off, reviewers spend "
      <b>"{words.work(@minutes.dropped)} less"</b>
      " on false alarms, out of {words.work(@minutes.total())}."
    </p>
    <p>
      "Each rule that's left is one that you kept, or that a fraud or an unreviewed case needs. "
      if desk.shown_file is some(file) {
        "That holds for {file.name}, so try the same switches on a newer file."
      } else {
        "That holds for {desk.month.label}, so try the same switches on another month."
      }
    </p>
  </div>
}

view Allowance() {
  live chosen = desk.choices.allowance.hours

  // What's saved may have some other delay, and every "safe" rests on it.
  live offered = if allowances.has(@chosen) {
    allowances
  } else {
    (allowances + [@chosen]).sorted()
  }

  <div class="allowance">
    <h3 id="allowance-label">"Delay you'd accept"</h3>
    <div class="segmented" role="group" aria-labelledby="allowance-label">
      for hours in @offered {
        <button class="small" aria-pressed={@chosen == hours} on.click={actions.allow_delay(hours)}>
          if hours == 0 { "None" } else { "{hours} h" }
        </button>
      }
    </div>
  </div>
}

view NextProposal(next: Proposal) {
  live must_stay = desk.covers_of(next.rule)

  <div class="proposal">
    <div role="status">
      <h3>{desk.book.label(next.rule)}</h3>
      if desk.book.entry(next.rule).trigger is some(trigger) { <p class="hint">"{trigger}."</p> }
    </div>
    <div class="row">
      <button class="primary" on.click={decide(next.rule, retires: true)}>"Retire it"</button>
      <button on.click={decide(next.rule, retires: false)}>"Keep it"</button>
    </div>
    <ul class="evidence">
      <li><Icon name={icons.bell_off}/>{words.saving(next.impact)}</li>
      <li><Icon name={icons.shield_check}/>{coverage(next.impact)}</li>
      if not @must_stay.is_empty() {
        verb = if @must_stay.size == 1 { "has" } else { "have" }
        <li>
          <Icon name={icons.link}/>
          "{words.names(desk.book.labels(@must_stay))} then {verb} to stay, as its cover."
        </li>
      }
    </ul>
  </div>
}

fn coverage(next: Impact) -> Text {
  if next.suspects == 0 { return "It fires on no fraud, and on no unreviewed case." }
  timing = if next.delayed == 0 {
    "just as soon"
  } else {
    "{next.delayed} of them up to {desk.choices.allowance.hours} h later"
  }

  "Other rules catch all {next.suspects} of its fraud and unreviewed cases, {timing}."
}

view Queue(later: [Proposal]) {
  <div>
    <div class="queue-title"><h3>"Next in line"</h3><span class="hint">"Review saved"</span></div>
    <ol class="queue">
      for step in later {
        <li>
          <RuleLink rule={step.rule}/> " "
          <span class="muted">{words.work(step.impact.minutes_saved)}</span>
        </li>
      }
    </ol>
  </div>
}

view KeptRules() {
  <div>
    <h3>"Kept by you"</h3>
    <ul class="kept">
      for rule in desk.rules_that_are(:kept) {
        <li>
          <RuleLink rule={rule}/>
          <button
            class="link"
            aria-label="Reconsider {desk.book.label(rule)}"
            on.click={actions.reconsider(rule)}
          >
            "Reconsider"
          </button>
        </li>
      }
    </ul>
  </div>
}
