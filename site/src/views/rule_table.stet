// Every rule's figures, to sort and compare.
import fields
import extra/data_table { DataTable, FilterOption, column }
import ../desk
import ../focus
import ../model/rules { Rule }
import ../model/standing { Standing }
import ../words
import ./marks { StandingBadge }
import ./rule_link { RuleLink }

// The search reads only a row's fields, so what a cell draws for a number is a field too.
data RuleRow {
  rule: Rule,
  name: Text,
  trigger: Text?,
  standing: Standing,
  alone: Int,
  loss_alone: Int,
  loss_alone_text: Text,
  first: Int,
  backed_up: Int,
  unreviewed: Int?,
  unreviewed_text: Text,
  false_alarms: Int?,
  false_alarms_text: Text,
}

RuleRow is fields.Fields

// A kind of case that's out of view has no count, since 0 would say that there are none.
fn written(count: Int?) -> Text { count?.with_commas() else "–" }

fn row_for(rule: Rule) -> RuleRow {
  caught = focus.credit_of(rule)
  unreviewed = if focus.picked.hides_unreviewed() { none } else { caught.unreviewed }
  false_alarms = if focus.picked.hides_false_alarms() { none } else { caught.false_alarms }
  RuleRow {
    rule,
    name: desk.book.label(rule),
    trigger: desk.book.entry(rule).trigger,
    standing: desk.standing_of(rule),
    alone: caught.alone,
    loss_alone: caught.loss_alone,
    loss_alone_text: words.dollars(caught.loss_alone),
    first: caught.first,
    backed_up: caught.backed_up,
    unreviewed,
    unreviewed_text: written(unreviewed),
    false_alarms,
    false_alarms_text: written(false_alarms),
  }
}

pub view RuleTable() {
  var query = data_table.Query { page_size: 10 }
  live standings = Standing.all.map(each => FilterOption { value: each.name, label: each.label })
  live columns = [
    column("name", "Rule", also_shows: ["trigger"]),
    column("standing", "Standing", filter: true, options: @standings),
    column("alone", "Fraud alone", numeric: true),
    column("loss_alone", "Loss alone", numeric: true, also_shows: ["loss_alone_text"]),
    column("first", "Fraud first", numeric: true),
    column("backed_up", "Caught anyway", numeric: true),
    column("unreviewed", "Unreviewed", numeric: true, also_shows: ["unreviewed_text"]),
    column("false_alarms", "False alarms", numeric: true, also_shows: ["false_alarms_text"]),
  ]
  live table = data_table.table(
    desk.book.rules().map(row_for),
    row => row.name,
    @columns,
    query: @query,
    default_sort: "-loss_alone",
    on.query: @query = value,
  )

  <p class="hint">
    "Each rule is compared with the others that are on. A case is in the row of every rule that "
    "fired on it, so the columns don't add up to {desk.whole}'s totals."
  </p>
  <DataTable table={@table} label="Rules">
    view cell(row, field) {
      match field {
        "name" => <div class="rule">
          <b><RuleLink rule={row.rule}/></b>
          if row.trigger is some(trigger) { <p class="hint">{trigger}</p> }
        </div>
        "standing" => <StandingBadge standing={row.standing}/>
        "loss_alone" => "{row.loss_alone_text}"
        "unreviewed" => "{row.unreviewed_text}"
        "false_alarms" => "{row.false_alarms_text}"
        else => "{@table.cell_text(row, field)}"
      }
    }
  </DataTable>
}
