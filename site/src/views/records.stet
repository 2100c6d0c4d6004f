// The tables of rules and of cases, below the charts.
import widgets/tabs
import ../desk
import ../focus { Listed }
import ./case_table { CaseTable }
import ./filters { Chip, Filters }
import ./rule_table { RuleTable }

table Listing | label: Str {
  rules       | "Rule by rule"
  cases       | "Case by case"
}

var listing = Listing.rules

// A new count starts the table of cases afresh, so that no old search can hide those that are lost.
var times_shown = 0

pub fn show_cases(only: Listed? = none) {
  @listing = :cases
  @times_shown += 1
  focus.clear()
  focus.list_only(only)
  Window.scroll_to("records-panel")
}

pub view Records() {
  <section class="panel" id="records-panel" aria-label="Tables">
    <tabs.Tabs
      id="listing"
      aria-label="Tables"
      items={Listing.all}
      selected={@listing}
      on.select={@listing = value}
    >
      view label(tab) { {tab.label} }
    </tabs.Tabs>
    <tabs.Panel id="listing" class="listing">
      <div class="row picks">
        <Filters/>
        if @listing == :cases and not focus.picked.rules.is_empty() {
          <Chip
            label={desk.book.labels(focus.picked.rules).join(" + ")}
            on.remove={focus.inspect([])}
          />
        }
        if @listing == :cases and focus.listed is some(listed) {
          <Chip
            label="Holding up {desk.book.label(listed.rule)}"
            on.remove={focus.list_only(none)}
          />
        }
      </div>
      match @listing {
        :rules => <RuleTable/>
        :cases => <CaseTable key={@times_shown}/>
      }
    </tabs.Panel>
  </section>
}
