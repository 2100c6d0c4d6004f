// "Remove file", which asks first.
import ../actions
import ../saving
import ./ask_first { AskFirst }

pub view RemoveFile() {
  <AskFirst
    id="remove"
    label="Remove file"
    question="Remove {saving.loaded?.name else "the file"}?"
    yes="Yes, remove it"
    on.confirm={actions.remove_file()}
  >
    view losses() {
      "This erases it from this browser, with its switches, kept rules, accepted delay "
      "and ticks. It can't be undone."
    }
  </AskFirst>
}
