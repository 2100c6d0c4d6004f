// The totals for all of the cases, which stay in view while the page scrolls.
import ../desk
import ../model/ledger
import ../words
import ./marks { Swatch }

pub view Scoreboard() {
  live (fraud, unreviewed) = (desk.totals.fraud, desk.totals.unreviewed)
  live (false_alarms, minutes) = (desk.totals.false_alarms, desk.totals.wasted_minutes)
  live longest_delay = ledger.longest_delay(desk.cases.list, desk.off)

  <dl class="scoreboard" aria-label="Totals for {desk.whole}">
    <Score
      id="rules-on"
      label="Rules on"
      count={desk.choices.count_on()}
      out_of={desk.choices.rule_count}
    >
      if desk.off.is_empty() {
        "Nothing retired yet"
      } else if desk.is_safe {
        <span class="status success">"{desk.off.size} off, and safe together"</span>
      } else {
        <span class="status danger">"{desk.off.size} off, and not safe"</span>
      }
    </Score>
    <Score
      id="missed"
      label="Fraud missed"
      count={@fraud.dropped}
      out_of={@fraud.total()}
      tone="tone-missed"
    >
      "{words.dollars(desk.totals.loss.dropped)} in losses"
    </Score>
    <Score
      id="later"
      label="Fraud caught later"
      count={@fraud.later}
      out_of={@fraud.total()}
      tone="tone-later"
    >
      if @fraud.later == 0 { "No delays" } else { "Up to {@longest_delay} h later" }
    </Score>
    <Score
      id="unreviewed"
      label="Unreviewed dropped"
      count={@unreviewed.dropped}
      out_of={@unreviewed.total()}
      tone="tone-missed"
    >
      if @unreviewed.later == 0 {
        "Any could be fraud"
      } else {
        "{@unreviewed.later} more seen later"
      }
    </Score>
    <Score
      id="saved"
      label="False alarms gone"
      count={@false_alarms.dropped}
      out_of={@false_alarms.total()}
      tone="tone-saved"
    >
      "{words.work(@minutes.dropped)} of work saved"
    </Score>
  </dl>
}

// The count takes its tone only when it isn't zero.
view Score(
  id: HtmlName,
  label: Str,
  count: Int,
  out_of: Int,
  tone: Literal? = none,
  children: view(),
) {
  <div id={id}>
    <dt>
      if tone is some(color) { <Swatch tone={color}/> }
      {label}
    </dt>
    <dd class="figure">
      <strong class={if count > 0 { tone } else { none }}>
        {count.with_commas()}
      </strong>
      <span class="out-of">" of {out_of.with_commas()}"</span>
    </dd>
    <dd class="detail">children()</dd>
  </div>
}
