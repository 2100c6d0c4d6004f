// The types of fraud for which no delay is accepted.
import ../actions
import ../alphabet
import ../desk
import ../model/rules { FraudType }
import ../words

// The months' types have an order of their own.
live listed = if desk.shows_file {
  alphabet.in_order(desk.book.types + desk.unconfirmed_ticks)
} else {
  desk.book.types
}

// Returns none for a type that's only listed because it's ticked.
fn kind_named(name: Text) -> FraudType? { FraudType(try desk.book.types.find(name)) }

fn is_ticked(name: Text) -> Bool {
  kind = kind_named(name) else return true
  desk.choices.allowance.urgent.has(kind)
}

fn set_tick(name: Text, is_urgent: Bool) {
  if kind_named(name) is some(kind) {
    actions.set_urgent(kind, is_urgent)
  } else {
    actions.untick_unconfirmed(name)
  }
}

pub view CantWait() {
  <fieldset id="cant-wait" aria-describedby="cant-wait-hint">
    <legend><h3>"Can't wait"</h3></legend>
    <p class="hint" id="cant-wait-hint">
      if @listed.is_empty() {
        "No type of fraud has been confirmed, so there's none to tick."
      } else {
        "A ticked type gets no delay, and then neither does any unreviewed case."
      }
    </p>
    <div class="types">
      for position, name in @listed key name {
        is_unconfirmed = kind_named(name) is none
        <div class="type">
          <label>
            <input
              type="checkbox"
              aria-describedby={if is_unconfirmed { "unconfirmed-{position}" } else { none }}
              checked={is_ticked(name)}
              on.change={set_tick(name, checked)}
            />
            <span>{name}</span>
          </label>
          if is_unconfirmed {
            <p class="hint" id="unconfirmed-{position}">
              "This file has no confirmed fraud of this type."
            </p>
          }
        </div>
      }
    </div>
  </fieldset>
}

// For a panel that takes the place of the ticks, since the marks that it shows rest on them.
pub view TickedTypes() {
  live names = @listed.filter(name => is_ticked(name))

  if not @names.is_empty() {
    <p class="hint" id="ticked-types"><b>"Can't wait:"</b> " {words.names(@names)}"</p>
  }
}
