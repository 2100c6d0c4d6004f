// Says which bars are narrowing a view, and lets go of them.
import icons { Icon }
import ../focus
import ../model/buckets { Bucket }

pub view Filters() {
  for bucket in focus.picked.buckets key bucket {
    <Chip label={describe(bucket)} on.remove={focus.toggle_bucket(bucket)}/>
  }
}

pub view Chip(label: Str, on.remove) {
  <button class="filter" aria-label="Remove filter: {label}" on.click={on.remove()}>
    {label}
    <Icon name={icons.x}/>
  </button>
}

fn describe(bucket: Bucket) -> Text {
  match bucket {
    :kind(kind) => kind.label
    :loss(band) => "Loss: {band.label}"
    :speed(speed) => "Detected: {speed.label}"
  }
}
