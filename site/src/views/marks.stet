// The bars and color keys that the charts share.
import ../model/credit { Credit }
import ../model/standing { Standing }

pub data Piece { label: Text, tone: Literal, amount: Int = 0 }

pub fn credit_pieces(credit: Credit) -> List<Piece> {
  [
    Piece { label: "Fraud caught alone", tone: "tone-fraud", amount: credit.alone },
    Piece { label: "Fraud caught first", tone: "tone-first", amount: credit.first },
    Piece { label: "Fraud caught anyway", tone: "tone-backed-up", amount: credit.backed_up },
    Piece { label: "Unreviewed", tone: "tone-unreviewed", amount: credit.unreviewed },
    Piece { label: "False alarms", tone: "tone-false-alarm", amount: credit.false_alarms },
  ]
}

pub fn share(amount: Int, full: Int) -> F64 {
  if full == 0 { 0.0 } else { F64(amount * 1000 / full) / 10.0 }
}

// The bar fills its box when its pieces add up to `full`.
pub view StackedBar(pieces: [Piece], full: Int) {
  <span class="bar" aria-hidden="true">
    for piece in pieces key piece.label {
      <span
        class={piece.tone}
        class.some={piece.amount > 0}
        style.width="{share(piece.amount, full)}%"
      ></span>
    }
  </span>
}

pub view Key(pieces: [Piece]) {
  <ul class="key">
    for piece in pieces key piece.label { <li><Swatch tone={piece.tone}/>{piece.label}</li> }
  </ul>
}

pub view Swatch(tone: Literal) {
  <span class="swatch {tone}"></span>
}

// A whole bar, with the amount of each of its pieces listed below it.
pub view Breakdown(pieces: [Piece]) {
  <StackedBar pieces={pieces} full={pieces.sum(piece => piece.amount)}/>
  <dl class="breakdown">
    for piece in pieces key piece.label {
      <dt><Swatch tone={piece.tone}/>{piece.label}</dt>
      <dd>{piece.amount.with_commas()}</dd>
    }
  </dl>
}

pub view StandingBadge(standing: Standing) {
  <span class="badge standing-{standing.name}" class.success={standing == :safe}>
    {standing.label}
  </span>
}
