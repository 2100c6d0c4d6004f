// Reviewing the cases that hold up a retirement, which reveals their made-up verdicts. A team's own
// cases have none to reveal, so they're listed instead.
import widgets/toasts
import ../actions
import ../desk
import ../focus { Listed }
import ../model/rules { Rule }
import ../words
import ./double_click
import ./records
import ./rule_link { RuleLink }

pub action review(ids: List<Int>) {
  skip if running

  actions.review(ids)
  frauds = desk.cases.list.filter(case => ids.has(case.id) and case.is_fraud())
  if frauds.is_empty() {
    toasts.show("Reviewed {words.cases(ids.size)}, and found no fraud.", kind: :success)
  } else {
    loss = words.dollars(frauds.sum(case => case.loss()))
    toasts.show(
      "Reviewed {words.cases(ids.size)}, and found fraud in {frauds.size}, worth {loss}.",
      kind: :warning,
    )
  }

  await double_click.wait_out()
}

pub type Place = backlog | inspector

// The button for the cases that hold up a rule.
pub view Offer(rule: Rule, place: Place) {
  live ids = desk.holding_up(rule)

  if desk.shows_file {
    <OfferButton
      rule={rule}
      place={place}
      label="List {@ids.size.with_commas()}"
      on.press={records.show_cases(only: Listed { rule, ids: Set.of(@ids) })}
    />
  } else {
    <OfferButton
      rule={rule}
      place={place}
      label={review_label(place, @ids.size)}
      on.press={review(@ids)}
    />
  }
}

fn review_label(place: Place, count: Int) -> Text {
  if place == :backlog { return "Review {count.with_commas()}" }
  if count == 1 { "Review that case" } else { "Review those cases" }
}

view OfferButton(rule: Rule, place: Place, label: Str, on.press) {
  match place {
    :inspector => <button class="primary" on.click={on.press()}>{label}</button>
    :backlog => <button
      class="link"
      aria-label="{label} for {desk.book.label(rule)}"
      on.click={on.press()}
    >
      {label}
    </button>
  }
}

pub view Backlog() {
  live waiting = desk.rules_that_are(:unproven)

  if not @waiting.is_empty() {
    <div>
      <h3>"Held up by unreviewed cases"</h3>
      <ul class="backlog">
        for rule in @waiting {
          <li><RuleLink rule={rule}/><Offer rule={rule} place={:backlog}/></li>
        }
      </ul>
    </div>
  }
}
