import icons { Icon }
import ../desk
import ../sample/months { Month }
import ./start_over { StartOver }

pub view Masthead() {
  <header>
    <hgroup>
      <h1>"Which fraud rules matter?"</h1>
      <p>
        "A made-up phone carrier has forty rules, and too many false alarms. "
        "Switch some off and see what you lose."
      </p>
    </hgroup>
    <div class="row">
      <select aria-label="Month of cases" value={desk.month} on.change={desk.show_month(value)}>
        for month in Month.all {
          <option value={month.name}>"{month.label}'s cases"</option>
        }
      </select>
      <button
        class="ghost icon"
        aria-label="Undo"
        data-tip="Undo"
        disabled={not desk.can_undo}
        on.click={desk.undo_change()}
      >
        <Icon name={icons.undo_2}/>
      </button>
      <button
        class="ghost icon"
        aria-label="Redo"
        data-tip="Redo"
        disabled={not desk.can_redo}
        on.click={desk.redo_change()}
      >
        <Icon name={icons.redo_2}/>
      </button>
      <StartOver/>
    </div>
  </header>
}
