// Compares retiring either of two rules with retiring both.
import ../desk
import ../model/impact
import ../model/rules { Rule }
import ../words
import ./marks { Breakdown, Piece }

pub view PairDetails(one: Rule, other: Rule) {
  live both = desk.cases.count(case => case.has_fired(one) and case.has_fired(other))
  live only_one = desk.cases.count(case => case.has_fired(one)) - @both
  live only_other = desk.cases.count(case => case.has_fired(other)) - @both
  live others_off = desk.off.filter(rule => rule != one and rule != other)

  <div>
    <h3>"Between them, {words.cases(@only_one + @both + @only_other)}"</h3>
    <Breakdown
      pieces={[
        Piece { label: "Only {one.label}", tone: "tone-one-rule", amount: @only_one },
        Piece { label: "Both", tone: "tone-both-rules", amount: @both },
        Piece { label: "Only {other.label}", tone: "tone-other-rule", amount: @only_other },
      ]}
    />
  </div>
  if @only_one == 0 and @only_other == 0 { <p>"They fire on exactly the same cases."</p> }
  <WhatIf title="Without just {one.label}" off={@others_off} extra={[one]}/>
  <WhatIf title="Without just {other.label}" off={@others_off} extra={[other]}/>
  <WhatIf title="Without both" off={@others_off} extra={[one, other]}/>
  <button
    disabled={desk.off.has(one) and desk.off.has(other)}
    on.click={desk.switch_off([one, other])}
  >
    "Switch both off"
  </button>
}

view WhatIf(title: Str, off: [Rule], extra: [Rule]) {
  live change = impact.impact_of(desk.cases, off, extra)

  <div
    class="what-if"
    class.delays={@change.delayed > 0}
    class.loses={@change.missed + @change.unreviewed_dropped > 0}
  >
    <h3>{title}</h3>
    <p>"{words.harm(@change)} {words.saving(@change)}"</p>
  </div>
}
