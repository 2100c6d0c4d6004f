// Says which bars are narrowing a view and what they hide, and lets go of them.
import icons { Icon }
import ../desk
import ../focus
import ../model/buckets { Bucket }
import ../words

pub view Filters() {
  for bucket in focus.picked.buckets key bucket {
    <Chip label={describe(bucket)} on.remove={focus.toggle_bucket(bucket)}/>
  }
  if focus.picked.hides_unreviewed() {
    <p class="hint out-of-view">{words.fraud_only(desk.totals.unreviewed.total())}</p>
  }
}

pub view Chip(label: Str, on.remove) {
  <button class="filter" aria-label="Remove filter: {label}" on.click={on.remove()}>
    {label}
    <Icon name={icons.x}/>
  </button>
}

fn describe(bucket: Bucket) -> Text {
  match bucket {
    :kind(kind) => desk.book.type_label(kind)
    :loss(band) => "Loss: {band.label}"
    :speed(speed) => "Detected: {speed.label}"
  }
}
