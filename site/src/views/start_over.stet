// "Start over", which first says what would be lost.
import ../actions
import ../desk
import ../words
import ./ask_first { AskFirst }

pub view StartOver() {
  <AskFirst
    id="start-over"
    label="Start over"
    question="Start over?"
    yes="Yes, start over"
    is_disabled={desk.is_untouched}
    on.confirm={actions.start_over()}
  >
    view losses() {
      "You have {desk.off.size.with_noun("rule")} off"
      if desk.shown_file is some(file) {
        " and {desk.choices.kept.size} kept in {file.name}."
      } else {
        ", {desk.choices.kept.size} kept "
        "and {words.cases(desk.count_reviewed())} reviewed in all three months."
      }
    }
    <p class="muted">
      "This clears all of that, any delay that you accept, and the ticks under “Can't wait”. "
      if desk.shows_file {
        "Any choices for rules or types that the file lacks go too, but the file stays. "
      }
      "You can undo it until the page is reloaded or closed, another tab saves, "
      "or a file is loaded or removed."
    </p>
  </AskFirst>
}
