// All of the cases as a wall with one square for each case, however many alerts it raised.
import ../desk
import ../focus
import ../model/cases { Case, Outcome }
import ../screen

table Block    | label: Str        | tone: Literal      | later_tone: Literal | dropped_tone: Literal {
  fraud        | "confirmed fraud" | "tone-fraud"       | "tone-later"        | "tone-missed"
  unreviewed   | "unreviewed"      | "tone-unreviewed"  | "tone-later"        | "tone-missed"
  false_alarms | "false alarms"    | "tone-false-alarm" | "tone-false-alarm"  | "tone-saved"
}

fn Block.label_for(self, count: Int) -> Text {
  if self == :false_alarms and count == 1 { "false alarm" } else { @label }
}

fn Block.holds(self, case: Case) -> Bool {
  match self {
    :fraud => case.is_fraud()
    :unreviewed => case.is_unreviewed()
    :false_alarms => case.is_false_alarm()
  }
}

fn Block.tone_for(self, outcome: Outcome) -> Literal {
  match outcome {
    :unchanged => @tone
    :later => @later_tone
    :dropped => @dropped_tone
  }
}

// A run of squares that look alike.
data Run { outcome: Outcome, is_picked: Bool, start: Int, count: Int }

fn runs_in(block: Block) -> List<Run> {
  looks = desk.cases.list.filter_map(case => {
    if not block.holds(case) { return none }
    (case.outcome(desk.off), focus.picked.shows(case, desk.off))
  })

  var runs = List<Run>(), start = 0
  for outcome in [Outcome.dropped, :later, :unchanged] {
    for is_picked in [true, false] {
      count = looks.count(look => look == (outcome, is_picked))
      runs.push(Run { outcome, is_picked, start, count })
      start += count
    }
  }

  runs
}

// The squares fill one column after another, so that a run can be read as a bar.
fn squares(run: Run, rows: Int) -> Text {
  var path = ""
  for at in run.start..run.start + run.count { path.add("M{at / rows} {at % rows}h.8v.8h-.8z") }
  path
}

const columns_per_row = 32
const largest_square_pixels = 16

// The rows grow with the root of the count, so the wall keeps about the same height.
fn rows_for(count: Int) -> Int {
  var rows = 1
  while rows * rows * columns_per_row < count { rows += 1 }
  rows
}

pub view Wall() {
  live wide_rows = rows_for(desk.cases.list.size)
  live rows = if screen.is_narrow { @wide_rows * 5 / 2 } else { @wide_rows }
  live longest = Block.all.max_by(block => desk.cases.list.count(case => block.holds(case)))

  <section class="wall" aria-label="Every case in {desk.whole}">
    for block in Block.all {
      <Squares block={block} rows={@rows} is_longest={block == @longest}/>
    }
  </section>
}

view Squares(block: Block, rows: Int, is_longest: Bool) {
  live runs = runs_in(block)
  live total = @runs.sum(run => run.count)
  live columns = @total.ceil_div(rows)

  <figure data-block={block.name} class.longest={is_longest} style.flex-grow={@columns}>
    <svg
      viewBox="0 0 {@columns} {rows}"
      preserveAspectRatio="xMinYMin"
      style.max-height="{rows * largest_square_pixels}px"
      aria-hidden="true"
    >
      for position, run in @runs key position {
        <path
          class={block.tone_for(run.outcome)}
          class.dim={not run.is_picked}
          d={squares(run, rows)}
        />
      }
    </svg>
    <figcaption class="hint">
      <span><b>{@total.with_commas()}</b> " {block.label_for(@total)}"</span>
      if is_longest {
        <span class="wide-only">"One square is one case, however many rules fired on it."</span>
      }
    </figcaption>
  </figure>
}
