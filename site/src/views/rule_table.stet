// Every rule's figures, to sort and compare.
import fields
import extra/data_table { DataTable, FilterOption, column }
import ../desk
import ../focus
import ../model/rules { Rule }
import ../model/standing { Standing }
import ../words
import ./marks { StandingBadge }
import ./rule_link { RuleLink }

// The search reads only a row's fields, so what a cell draws for a number is a field too.
data RuleRow {
  rule: Rule,
  name: Text,
  trigger: Text,
  standing: Standing,
  alone: Int,
  loss_alone: Int,
  loss_alone_text: Text,
  first: Int,
  backed_up: Int,
  unreviewed: Int,
  false_alarms: Int,
}

RuleRow is fields.Fields

fn row_for(rule: Rule) -> RuleRow {
  caught = focus.credit_of(rule)
  RuleRow {
    rule,
    name: rule.label,
    trigger: rule.trigger,
    standing: desk.standing_of(rule),
    alone: caught.alone,
    loss_alone: caught.loss_alone,
    loss_alone_text: words.dollars(caught.loss_alone),
    first: caught.first,
    backed_up: caught.backed_up,
    unreviewed: caught.unreviewed,
    false_alarms: caught.false_alarms,
  }
}

pub view RuleTable() {
  var query = data_table.Query { page_size: 10 }
  live standings = Standing.all.map(each => FilterOption { value: each.name, label: each.label })
  live columns = [
    column("name", "Rule", also_shows: ["trigger"]),
    column("standing", "Standing", filter: true, options: @standings),
    column("alone", "Fraud alone", numeric: true),
    column("loss_alone", "Loss alone", numeric: true, also_shows: ["loss_alone_text"]),
    column("first", "Fraud first", numeric: true),
    column("backed_up", "Caught anyway", numeric: true),
    column("unreviewed", "Unreviewed", numeric: true),
    column("false_alarms", "False alarms", numeric: true),
  ]
  live table = data_table.table(
    Rule.all.map(row_for),
    row => row.rule.name,
    @columns,
    query: @query,
    default_sort: "-loss_alone",
    on.query: @query = value,
  )

  <p class="hint">
    "Each rule is compared with the others that are on. A case is in the row of every rule that "
    "fired on it, so the columns don't add up to the month's totals."
  </p>
  <DataTable table={@table} label="Rules">
    view cell(row, field) {
      match field {
        "name" => <div class="rule">
          <b><RuleLink rule={row.rule}/></b> <p class="hint">{row.trigger}</p>
        </div>
        "standing" => <StandingBadge standing={row.standing}/>
        "loss_alone" => "{row.loss_alone_text}"
        else => "{@table.cell_text(row, field)}"
      }
    }
  </DataTable>
}
