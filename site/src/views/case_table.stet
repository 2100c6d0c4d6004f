// The cases that are in view, with those that are lost first.
import fields
import extra/data_table { DataTable, FilterOption, Query, column }
import ../desk
import ../focus
import ../model/cases { Case }
import ../words
import ./case_dialog { CaseDialog }

// The order here is the table's.
table Fate     | label: Str {
  missed       | "Missed"
  dropped      | "Dropped unreviewed"
  later        | "Caught later"
  on_time      | "On time"
  still_raised | "Still raised"
  gone         | "Gone"
}

fn fate_of(case: Case) -> Fate {
  match (case.verdict, case.outcome(desk.off)) {
    (:false_alarm(_), :dropped) => :gone
    (:false_alarm(_), _) => :still_raised
    (:unreviewed, :dropped) => :dropped
    (_, :dropped) => :missed
    (_, :later) => :later
    (_, :unchanged) => :on_time
  }
}

// The search reads only a row's fields, so what a cell draws for a number is a field too.
data CaseRow {
  id: Int,
  name: Text,
  verdict: Text,
  loss: Int?,
  loss_text: Text,
  rules: Text,
  first_hour: Int,
  first_hour_text: Text,
  hour: Int?,
  hour_text: Text,
  fate: Fate,
}

CaseRow is fields.Fields

fn row_for(case: Case) -> CaseRow {
  detected = case.detected_at(desk.off)
  CaseRow {
    id: case.id,
    name: desk.name_of_case(case.id),
    verdict: words.verdict(case.verdict, desk.book),
    loss: if case.is_fraud() { case.loss() } else { none },
    loss_text: if case.is_fraud() { words.dollars(case.loss()) } else { "–" },
    rules: desk.book.labels(case.rules_on([])).join(" · "),
    first_hour: case.first_hour(),
    first_hour_text: "{case.first_hour()} h",
    hour: detected.map(hour => Int(hour)),
    hour_text: if detected is some(hour) { "{hour} h" } else { "Never" },
    fate: fate_of(case),
  }
}

// A filter lists a count beside each of its choices, and beside anything that's checked. So while
// unreviewed cases are hidden, it mustn't offer them or have them checked, or it would list 0.
fn is_offered(fate: Fate) -> Bool { fate != :dropped or not focus.picked.hides_unreviewed() }

fn without_hidden(query: Query) -> Query {
  if not focus.picked.hides_unreviewed() { return query }
  unchecked = query
    .with_filter("verdict", words.verdict(:unreviewed, desk.book), false)
    .with_filter("fate", Fate.dropped.name, false)
  Query { ..query, filter: unchecked.filter }
}

fn is_listed(case: Case) -> Bool { focus.listed?.ids.has(case.id) else true }

pub view CaseTable() {
  var query = Query { page_size: 10 }
  var opened: Int? = none
  live fates = Fate.all
    .filter(each => is_offered(each))
    .map(each => FilterOption { value: each.name, label: each.label })
  live columns = [
    // The id of a file's case is shown nowhere, so the search mustn't find it.
    if desk.shows_file {
      column("name", "Case")
    } else {
      column("id", "Case", also_shows: ["name"])
    },
    column("verdict", "Verdict", filter: true),
    column("loss", "Loss", numeric: true, also_shows: ["loss_text"]),
    column("rules", "Rules that fired", sortable: false),
    column("first_hour", "First alert", numeric: true, also_shows: ["first_hour_text"]),
    column("hour", "Detected now", numeric: true, also_shows: ["hour_text"]),
    column("fate", "Outcome", filter: true, options: @fates),
  ]
  live rows =
    focus.picked.narrow(desk.cases, desk.off).list.filter(case => is_listed(case)).map(row_for)
  live table = data_table.table(
    @rows,
    row => "{row.id}",
    @columns,
    query: without_hidden(@query),
    default_sort: "fate,-loss",
    on.query: @query = value,
  )

  <DataTable table={@table} label="Cases" empty="No case matches what you've picked.">
    view cell(row, field) {
      match field {
        "id" | "name" => <button class="link" on.click={@opened = row.id}>{row.name}</button>
        "loss" => "{row.loss_text}"
        "first_hour" => "{row.first_hour_text}"
        "hour" => "{row.hour_text}"
        "fate" => <FateBadge fate={row.fate}/>
        else => "{@table.cell_text(row, field)}"
      }
    }
  </DataTable>
  if desk.cases.list.first_where(case => case.id == @opened) is some(case) {
    <CaseDialog case={case} on.close={@opened = none}/>
  }
}

view FateBadge(fate: Fate) {
  <span
    class="badge"
    class.danger={fate is :missed | :dropped}
    class.warning={fate == :later}
    class.success={fate == :gone}
  >
    {fate.label}
  </span>
}
