// The cases that are in view, with those that are lost first.
import fields
import extra/data_table { DataTable, FilterOption, column }
import ../desk
import ../focus
import ../model/cases { Case }
import ../words
import ./case_dialog { CaseDialog }

// The order here is the table's.
table Fate     | label: Str {
  missed       | "Missed"
  dropped      | "Dropped unreviewed"
  later        | "Caught later"
  on_time      | "On time"
  still_raised | "Still raised"
  gone         | "Gone"
}

fn fate_of(case: Case) -> Fate {
  match (case.verdict, case.outcome(desk.off)) {
    (:false_alarm(_), :dropped) => :gone
    (:false_alarm(_), _) => :still_raised
    (:unreviewed, :dropped) => :dropped
    (_, :dropped) => :missed
    (_, :later) => :later
    (_, :unchanged) => :on_time
  }
}

data CaseRow {
  id: Int,
  verdict: Text,
  loss: Int?,
  rules: Text,
  first_hour: Int,
  hour: Int?,
  fate: Fate,
}

CaseRow is fields.Fields

fn row_for(case: Case) -> CaseRow {
  CaseRow {
    id: case.id,
    verdict: words.verdict(case.verdict),
    loss: if case.is_fraud() { case.loss() } else { none },
    rules: case.rules_on([]).map(rule => rule.label).join(" · "),
    first_hour: case.first_hour(),
    hour: case.detected_at(desk.off).map(hour => Int(hour)),
    fate: fate_of(case),
  }
}

pub view CaseTable() {
  var query = data_table.Query { page_size: 10 }
  var opened: Int? = none
  live fates = Fate.all.map(each => FilterOption { value: each.name, label: each.label })
  live columns = [
    column("id", "Case"),
    column("verdict", "Verdict", filter: true),
    column("loss", "Loss", numeric: true),
    column("rules", "Rules that fired", sortable: false),
    column("first_hour", "First alert", numeric: true),
    column("hour", "Detected now", numeric: true),
    column("fate", "Outcome", filter: true, options: @fates),
  ]
  live rows = focus.picked.narrow(desk.cases, desk.off).list.map(row_for)
  live table = data_table.table(
    @rows,
    row => "{row.id}",
    @columns,
    query: @query,
    default_sort: "fate,-loss",
    on.query: @query = value,
  )

  <DataTable table={@table} label="Cases" empty="No case matches what you've picked.">
    view cell(row, field) {
      match field {
        "id" => <button class="link" on.click={@opened = row.id}>"Case {row.id}"</button>
        "loss" => if row.loss is some(loss) { "{words.dollars(loss)}" } else { "–" }
        "first_hour" => "{row.first_hour} h"
        "hour" => if row.hour is some(hour) { "{hour} h" } else { "Never" }
        "fate" => <FateBadge fate={row.fate}/>
        else => "{@table.cell_text(row, field)}"
      }
    }
  </DataTable>
  if desk.cases.list.first_where(case => case.id == @opened) is some(case) {
    <CaseDialog case={case} on.close={@opened = none}/>
  }
}

view FateBadge(fate: Fate) {
  <span
    class="badge"
    class.danger={fate is :missed | :dropped}
    class.warning={fate == :later}
    class.success={fate == :gone}
  >
    {fate.label}
  </span>
}
