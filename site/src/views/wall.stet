// All of the cases as a wall with one square for each case, however many alerts it raised.
import ../desk
import ../focus
import ../model/cases { Case, Outcome }
import ../screen

table Block    | label: Str        | tone: Literal      | later_tone: Literal | dropped_tone: Literal {
  fraud        | "confirmed fraud" | "tone-fraud"       | "tone-later"        | "tone-missed"
  unreviewed   | "unreviewed"      | "tone-unreviewed"  | "tone-later"        | "tone-missed"
  false_alarms | "false alarms"    | "tone-false-alarm" | "tone-false-alarm"  | "tone-saved"
}

fn Block.label_for(self, count: Int) -> Text {
  if self == :false_alarms and count == 1 { "false alarm" } else { @label }
}

fn Block.holds(self, case: Case) -> Bool {
  match self {
    :fraud => case.is_fraud()
    :unreviewed => case.is_unreviewed()
    :false_alarms => case.is_false_alarm()
  }
}

fn Block.tone_for(self, outcome: Outcome) -> Literal {
  match outcome {
    :unchanged => @tone
    :later => @later_tone
    :dropped => @dropped_tone
  }
}

// A run of squares that look alike.
data Run { outcome: Outcome, is_picked: Bool, start: Int, count: Int }

fn runs_in(block: Block) -> List<Run> {
  looks = desk.cases.list.filter_map(case => {
    if not block.holds(case) { return none }
    (case.outcome(desk.off), focus.picked.shows(case, desk.off))
  })

  var runs = List<Run>(), start = 0
  for outcome in [Outcome.dropped, :later, :unchanged] {
    for is_picked in [true, false] {
      count = looks.count(look => look == (outcome, is_picked))
      runs.push(Run { outcome, is_picked, start, count })
      start += count
    }
  }

  runs
}

// The squares fill one column after another, so that a run can be read as a bar.
fn squares(run: Run, rows: Int) -> Text {
  var path = ""
  for at in run.start..run.start + run.count { path.add("M{at / rows} {at % rows}h.8v.8h-.8z") }
  path
}

pub view Wall() {
  <section class="wall" aria-label="Every case in {desk.whole}">
    for block in Block.all {
      <Squares block={block} rows={if screen.is_narrow { 20 } else { 8 }}/>
    }
  </section>
}

view Squares(block: Block, rows: Int) {
  live runs = runs_in(block)
  live total = @runs.sum(run => run.count)
  live columns = @total.ceil_div(rows)

  <figure data-block={block.name} style.flex-grow={@columns}>
    <svg viewBox="0 0 {@columns} {rows}" preserveAspectRatio="xMinYMin" aria-hidden="true">
      for position, run in @runs key position {
        <path
          class={block.tone_for(run.outcome)}
          class.dim={not run.is_picked}
          d={squares(run, rows)}
        />
      }
    </svg>
    <figcaption class="hint">
      <span><b>{@total.with_commas()}</b> " {block.label_for(@total)}"</span>
      if block == :false_alarms {
        <span class="wide-only">"One square is one case, however many rules fired on it."</span>
      }
    </figcaption>
  </figure>
}
