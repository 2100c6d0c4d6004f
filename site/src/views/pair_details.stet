// Compares retiring either of two rules with retiring both.
import ../actions
import ../desk
import ../model/impact
import ../model/overlap
import ../model/rules { Rule }
import ../words
import ./marks { Breakdown, Piece }

pub view PairDetails(one: Rule, other: Rule) {
  live sharing = overlap.sharing_between(desk.cases.list, one, other)
  live already_off = [one, other].filter(rule => desk.off.has(rule))
  live others_off = desk.off.filter(rule => rule != one and rule != other)

  <div>
    <h3>"Between them, {words.cases(@sharing.total())}"</h3>
    <Breakdown
      pieces={[
        Piece {
          label: "Only {desk.book.label(one)}",
          tone: "tone-one-rule",
          amount: @sharing.only_one,
        },
        Piece { label: "Both", tone: "tone-both-rules", amount: @sharing.both },
        Piece {
          label: "Only {desk.book.label(other)}",
          tone: "tone-other-rule",
          amount: @sharing.only_other,
        },
      ]}
    />
  </div>
  if @sharing.are_duplicates() {
    <p>"They fire on exactly the same cases."</p>
  }
  if not @already_off.is_empty() {
    <p>"You've switched off {words.names(desk.book.labels(@already_off))}."</p>
  }

  // Counting the one that's off as on would make its duplicate look harmless to lose.
  if @already_off is [gone] {
    last = if gone == one { other } else { one }
    <WhatIf title="Without {desk.book.label(last)} too" off={desk.off} extra={[last]}/>
  } else {
    <WhatIf title="Without just {desk.book.label(one)}" off={@others_off} extra={[one]}/>
    <WhatIf title="Without just {desk.book.label(other)}" off={@others_off} extra={[other]}/>
    <WhatIf title="Without both" off={@others_off} extra={[one, other]}/>
  }
  <button disabled={@already_off.size == 2} on.click={actions.switch_off([one, other])}>
    "Switch both off"
  </button>
}

view WhatIf(title: Str, off: [Rule], extra: [Rule]) {
  live change = impact.impact_of(desk.cases.list, off, extra)

  <div
    class="what-if"
    class.delays={@change.delayed > 0}
    class.loses={@change.missed + @change.unreviewed_dropped > 0}
  >
    <h3>{title}</h3>
    <p>"{words.harm(@change)} {words.saving(@change)}"</p>
  </div>
}
