// Says that what's saved can't be read. Dismissing it writes nothing, so the old text stays put.
import ../desk

pub view UnreadableNotice() {
  var is_dismissed = false

  // This is what happened as the notice came up, even if a change that fails to save follows it.
  var outcome = if desk.has_started_afresh {
    "the page has started afresh"
  } else {
    "this tab has gone on with its own choices"
  }

  if not @is_dismissed {
    <div class="alert warning" id="unreadable" role="alert">
      <p>
        "What was saved here couldn't be read, so {@outcome}. This browser still has the old text."
      </p>
      <button class="small" on.click={@is_dismissed = true}>"Dismiss"</button>
    </div>
  }
}
