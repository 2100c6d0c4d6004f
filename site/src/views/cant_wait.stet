// The types of fraud for which no delay is accepted.
import ../actions
import ../desk
import ../words

pub view CantWait() {
  <fieldset id="cant-wait" aria-describedby="cant-wait-hint">
    <legend><h3>"Can't wait"</h3></legend>
    <p class="hint" id="cant-wait-hint">
      if desk.tickable.is_empty() {
        "No type of fraud has been confirmed, so there's none to tick."
      } else {
        "A ticked type gets no delay, and then neither does any unreviewed case."
      }
    </p>
    <div class="types">
      for position, kind in desk.tickable {
        <div class="type">
          <label>
            <input
              type="checkbox"
              aria-describedby={if kind.is_confirmed { none } else { "unconfirmed-{position}" }}
              checked={kind.is_ticked}
              on.change={actions.set_tick(kind.label, checked)}
            />
            <span>{kind.label}</span>
          </label>
          if not kind.is_confirmed {
            <p class="hint" id="unconfirmed-{position}">
              "This file has no confirmed fraud of this type."
            </p>
          }
        </div>
      }
    </div>
  </fieldset>
}

// For a panel that takes the place of the ticks, since the marks that it shows rest on them.
pub view TickedTypes() {
  live names = desk.tickable.filter(kind => kind.is_ticked).map(kind => kind.label)

  if not @names.is_empty() {
    <p class="hint" id="ticked-types"><b>"Can't wait:"</b> " {words.names(@names)}"</p>
  }
}
