// Says so when the rules that are off aren't safe to retire, and offers a way back.
import ../actions
import ../desk
import ../model/ledger
import ../model/plan
import ../words
import ./records

pub view Warning() {
  live needed = plan.rules_to_bring_back(desk.cases.list, desk.choices)
  live to_bring_back = if @needed.size > 3 {
    "{@needed.size} rules"
  } else {
    words.names(desk.book.labels(@needed))
  }

  live lost_together = ledger.lost_only_together(desk.cases.list, desk.off)
  live late = ledger.late_urgent(desk.cases.list, desk.off, desk.choices.allowance)

  <div class="unsafe" role="alert">
    <h3>"Too much is switched off"</h3>
    <p>
      if @lost_together > 0 {
        "You lose {words.cases(@lost_together)} that no single retirement would have lost. "
      }
      if desk.choices.allowance.hours > 0 { {words.late_urgent(@late)} }
      "Bring back {@to_bring_back}, and it's safe again."
    </p>
    <div class="row">
      <button class="small" on.click={actions.switch_on(@needed)}>"Make it safe"</button>
      <button class="small" on.click={records.show_cases()}>"See the cases"</button>
    </div>
  </div>
}
