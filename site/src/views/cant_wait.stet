// The types of fraud for which no delay is accepted.
import ../desk
import ../model/rules { FraudType }
import ../words

pub view CantWait() {
  <fieldset id="cant-wait" aria-describedby="cant-wait-hint">
    <legend><h3>"Can't wait"</h3></legend>
    <p class="hint" id="cant-wait-hint">
      if desk.book.types.is_empty() {
        "No type of fraud has been confirmed, so there's none to tick."
      } else {
        "A ticked type gets no delay, and then neither does any unreviewed case."
      }
    </p>
    <div class="types">
      for position, name in desk.book.types key position {
        kind = FraudType(position)
        <label>
          <input
            type="checkbox"
            checked={desk.choices.allowance.urgent.has(kind)}
            on.change={desk.set_urgent(kind, checked)}
          />
          <span>{name}</span>
        </label>
      }
    </div>
  </fieldset>
}

// For a panel that takes the place of the ticks, since the marks that it shows rest on them.
pub view TickedTypes() {
  live names = desk.choices.allowance.urgent.map(kind => desk.book.type_label(kind))

  if not @names.is_empty() {
    <p class="hint" id="ticked-types"><b>"Can't wait:"</b> " {words.names(@names)}"</p>
  }
}
