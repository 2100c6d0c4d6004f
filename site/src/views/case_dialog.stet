// One case, with its alerts in the order that they came.
import widgets/dialog
import ../actions
import ../desk
import ../model/cases { Alert, Case }
import ../words
import ./marks
import ./reviews

pub view CaseDialog(case: Case, on.close) {
  live last_hour = case.alerts.map(alert => Int(alert.hour)).max() else 0

  <dialog.Dialog aria-labelledby="case-title" on.close={on.close()}>
    <div class="stack">
      <hgroup>
        <h2 id="case-title">
          "{desk.name_of_case(case.id)}: {words.verdict(case.verdict, desk.book)}"
        </h2>
        <p>"{stakes(case)} {detection(case)}"</p>
      </hgroup>
      <ol class="timeline">
        for position, alert in case.alerts key position {
          <AlertLine alert={alert} last_hour={@last_hour}/>
        }
      </ol>
      <div class="row">
        if case.is_unreviewed() and not desk.shows_file {
          <button on.click={reviews.review([case.id])}>"Review this case"</button>
        }
        <button class="primary end" autofocus on.click={on.close()}>"Close"</button>
      </div>
    </div>
  </dialog.Dialog>
}

view AlertLine(alert: Alert, last_hour: Int) {
  live is_on = not desk.off.has(alert.rule)

  <li class.silent={not @is_on}>
    <label>
      <input
        type="checkbox"
        role="switch"
        checked={@is_on}
        on.change={actions.set_switch(alert.rule, checked)}
      />
      {desk.book.label(alert.rule)}
    </label>
    <span class="track">
      <span class="moment" style.left="{marks.share(alert.hour, last_hour)}%"></span>
    </span>
    <span class="hour">"{alert.hour} h"</span>
  </li>
}

fn stakes(case: Case) -> Text {
  match case.verdict {
    :fraud(_, loss) => "It costs {words.dollars(loss)} if nobody stops it."
    :false_alarm(minutes) => "A reviewer spent {minutes.with_noun("minute")} clearing it."
    :unreviewed => "It could be fraud, so it's never safe to drop."
  }
}

fn detection(case: Case) -> Text {
  hour = case.detected_at(desk.off) else return "No rule that's on raises it."
  delay = case.delay(desk.off)
  if delay == 0 {
    "It's raised after {hour} h."
  } else {
    "It's raised after {hour} h, which is {delay} h late."
  }
}
