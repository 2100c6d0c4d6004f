// Confirmed fraud by type, loss and time. Picking a bar narrows the other charts and the board.
import ../desk
import ../focus
import ../model/buckets { Facet }
import ../model/ledger { Split }
import ../model/lens { Bar, Measure }
import ../words
import ./marks { Key, Piece, StackedBar }

var measure = Measure.cases

pub view Charts() {
  <section class="panel" id="charts" aria-labelledby="charts-title">
    <header>
      <h2 id="charts-title">"The fraud"</h2>
      <div class="segmented" role="group" aria-label="Measure fraud in">
        for choice in Measure.all {
          <button class="small" aria-pressed={@measure == choice} on.click={@measure = choice}>
            {choice.label}
          </button>
        }
      </div>
    </header>
    <p class="hint scope">
      if focus.picked.rules.is_empty() {
        "Pick a bar to see which rules catch it."
      } else {
        "Only where {words.names(desk.book.labels(focus.picked.rules))} fired."
      }
    </p>
    <div class="facets">
      for facet in Facet.all { <Chart facet={facet}/> }
    </div>
    <Key pieces={pieces_of(Split {})}/>
    if not desk.off.is_empty() {
      <p class="hint">"A tick marks where a bar ends with every rule on."</p>
    }
  </section>
}

view Chart(facet: Facet) {
  live bars = focus.picked.chart(facet, desk.book.types.size, desk.cases.list, desk.off, @measure)
  live has_long_labels = @bars.any(bar => bar.bucket.label(desk.book).char_count() > 24)
  live longest = @bars.map(bar => max(bar.split.total(), bar.with_all_on)).max() else 0

  <div
    class="chart"
    class.long-labels={@has_long_labels}
    role="group"
    aria-label={facet.title}
    data-facet={facet.name}
  >
    <h3>{facet.title}</h3>
    if @bars.is_empty() { <p class="hint">"There's no confirmed fraud."</p> }
    for bar in @bars key bar.bucket { <ChartRow bar={bar} longest={@longest}/> }
  </div>
}

view ChartRow(bar: Bar, longest: Int) {
  <button
    class="plain chart-row"
    aria-pressed={focus.picked.buckets.has(bar.bucket)}
    data-tip={describe(bar.split, @measure)}
    on.click={focus.toggle_bucket(bar.bucket)}
  >
    <span class="label">{bar.bucket.label(desk.book)}</span>
    <span class="track">
      <StackedBar pieces={pieces_of(bar.split)} full={longest}/>
      if bar.with_all_on != bar.split.total() {
        <span class="tick" style.left="{marks.share(bar.with_all_on, longest)}%"></span>
      }
    </span>
    <span class="amount">{written(bar.split.total(), @measure)}</span>
  </button>
}

fn pieces_of(split: Split) -> List<Piece> {
  [
    Piece { label: "On time", tone: "tone-fraud", amount: split.unchanged },
    Piece { label: "Later", tone: "tone-later", amount: split.later },
    Piece { label: "Missed", tone: "tone-missed", amount: split.dropped },
  ]
}

fn written(amount: Int, unit: Measure) -> Text {
  if unit == :dollars { words.dollars(amount) } else { amount.with_commas() }
}

fn describe(split: Split, unit: Measure) -> Text {
  pieces_of(split).map(piece => "{piece.label}: {written(piece.amount, unit)}").join(" · ")
}
