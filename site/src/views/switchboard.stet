// The forty rules as a telephone switchboard, with a switch for each.
import ../desk
import ../model/credit { Credit }
import ../model/rules { Family, Rule }
import ./marks { Key, Piece, StackedBar }

live credits = Rule.all.map(rule => credit.credit_for(desk.cases, rule, desk.off))
live busiest = @credits.map(each => each.total()).max() else 0

pub view Switchboard() {
  <section class="panel" aria-labelledby="board-title">
    <h2 id="board-title">"Which rules fire together"</h2>
    <div class="board">
      <Bank families={Family.all[..4]} class="left"/>
      <Bank families={Family.all[4..]} class="right"/>
    </div>
    <Key pieces={marks.credit_pieces(Credit {})}/>
  </section>
}

view Bank(families: [Family], ...div) {
  <div ...>
    for family in families {
      <h3>{family.label}</h3>
      for rule in family.rules() { <Jack rule={rule}/> }
    }
  </div>
}

view Jack(rule: Rule) {
  live is_on = not desk.off.has(rule)

  <div class="jack" class.off={not @is_on} data-rule={rule.name}>
    <input
      type="checkbox"
      role="switch"
      aria-label={rule.label}
      checked={@is_on}
      on.change={desk.set_switch(rule, checked)}
    />
    <div class="name">
      <span>{rule.label}</span>
      <StackedBar pieces={marks.credit_pieces(@credits[Int(rule)])} full={@busiest}/>
    </div>
    <span class="socket"></span>
  </div>
}
