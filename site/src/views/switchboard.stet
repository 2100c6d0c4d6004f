// The rules as a telephone switchboard, with a switch for each.
import ../actions
import ../board_layout { Board, Slot }
import ../desk
import ../focus
import ../model/credit { Credit }
import ../model/overlap
import ../model/rules { Rule }
import ../model/standing { Standing }
import ../screen
import ./cords { Cords }
import ./filters { Filters }
import ./inspector
import ./marks { Key, StackedBar }

var hovered: Rule? = none

live board = Board(desk.book, if screen.is_narrow { :stacked } else { :facing })

live lit: List<Rule> = if @hovered is some(rule) and not focus.picked.rules.has(rule) {
  [rule]
} else {
  focus.picked.rules
}

live has_long_names = desk.book.entries.any(entry => entry.label.char_count() > 18)
live overlaps = overlap.overlaps_in(focus.board_cases.list, desk.off)
live busiest = desk.book.rules().map(rule => focus.credit_of(rule).total()).max() else 0

// A rule that's taken from under the pointer doesn't hear it leave.
task forget_hovered {
  restart on desk.source

  @hovered = none
}

pub view Switchboard() {
  <section class="panel" id="switchboard" aria-labelledby="board-title">
    <header>
      <h2 id="board-title">"Which rules fire together"</h2>
      if screen.is_narrow and focus.picked.rules.is_empty() {
        <button class="small end" on.click={Window.scroll_to("adviser")}>"Proposals ↓"</button>
      }
      <Filters/>
    </header>
    <p class="hint">
      "A thicker cord means more shared cases. Its blue core is confirmed fraud, and it turns red "
      "when suspect cases on it are lost. Pick a rule or a cord for a closer look."
    </p>
    <div class="board {@board.layout.name}" class.long-names={@has_long_names}>
      <Bank slots={@board.left} class="left"/>
      <div class="gap">
        <Cords overlaps={@overlaps} board={@board} lit={@lit}/>
        if focus.board_cases.list.is_empty() {
          <p class="hint">"No fraud matches these filters."</p>
        }
      </div>
      <Bank slots={@board.right} class="right"/>
    </div>
    <Key pieces={marks.credit_pieces(Credit {})}/>
    <p class="hint sockets">
      for kind in Standing.all {
        <span><span class="socket {kind.name}"></span>{kind.label}</span>
      }
    </p>
  </section>
}

view Bank(slots: [Slot], ...div) {
  <div ...>
    for slot in slots key slot {
      match slot {
        :heading(family) => <h3>{family}</h3>
        :jack(rule) => <Jack rule={rule}/>
      }
    }
  </div>
}

view Jack(rule: Rule) {
  live status = desk.standing_of(rule)
  live is_on = @status != :off

  <div
    class="jack"
    class.retired={not @is_on}
    data-rule={desk.book.entry(rule).name}
    on.pointerenter={if not event.touch { @hovered = rule }}
    on.pointerleave={@hovered = none}
  >
    <input
      type="checkbox"
      role="switch"
      aria-label={desk.book.label(rule)}
      checked={@is_on}
      on.change={actions.set_switch(rule, checked)}
    />
    <button
      class="plain name"
      id="inspect-{Int(rule)}"
      aria-label="Inspect {desk.book.label(rule)}"
      data-tip={if desk.shows_file { desk.book.label(rule) } else { none }}
      aria-pressed={focus.picked.rules.has(rule)}
      on.click={inspector.toggle([rule])}
    >
      <span>{desk.book.label(rule)}</span>
      <StackedBar pieces={marks.credit_pieces(focus.credit_of(rule))} full={@busiest}/>
    </button>
    <span
      class="socket {@status.name}"
      class.proposed={desk.planned.first() == rule}
      data-tip={@status.label}
    ></span>
  </div>
}
