// Reviewing the cases that hold up a retirement, which reveals their made-up verdicts. A team's own
// cases have none to reveal, so they're listed instead.
import widgets/toasts
import ../actions
import ../desk
import ../focus { Listed }
import ../model/rules { Rule }
import ../words
import ./records
import ./rule_link { RuleLink }

// The pause stops a double click from reaching the button that moves into this one's place.
pub action review(ids: List<Int>) {
  skip if running

  actions.review(ids)
  frauds = desk.cases.list.filter(case => ids.has(case.id) and case.is_fraud())
  if frauds.is_empty() {
    toasts.show("Reviewed {words.cases(ids.size)}, and found no fraud.", kind: :success)
  } else {
    loss = words.dollars(frauds.sum(case => case.loss()))
    toasts.show(
      "Reviewed {words.cases(ids.size)}, and found fraud in {frauds.size}, worth {loss}.",
      kind: :warning,
    )
  }

  await sleep(350ms)
}

pub fn review_or_list(rule: Rule) {
  ids = desk.holding_up(rule)
  if desk.shows_file {
    records.show_cases(only: Listed { rule, ids: Set.of(ids) })
  } else {
    review(ids)
  }
}

pub view Backlog() {
  live verb = if desk.shows_file { "List" } else { "Review" }
  live waiting = desk.rules_that_are(:unproven)

  if not @waiting.is_empty() {
    <div>
      <h3>"Held up by unreviewed cases"</h3>
      <ul class="backlog">
        for rule in @waiting {
          count = desk.holding_up(rule).size.with_commas()
          <li>
            <RuleLink rule={rule}/>
            <button
              class="link"
              aria-label="{@verb} {count} for {desk.book.label(rule)}"
              on.click={review_or_list(rule)}
            >
              "{@verb} {count}"
            </button>
          </li>
        }
      </ul>
    </div>
  }
}
