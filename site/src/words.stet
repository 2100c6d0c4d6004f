// How figures are written on the page.

pub fn dollars(amount: Int) -> Text { "${amount.with_commas()}" }

// Writes a reviewer's time, to the nearest tenth of an hour.
pub fn work(minutes: Int) -> Text {
  tenths = (minutes + 3) / 6
  "{tenths / 10}.{tenths % 10} h"
}

// Rounds down, so that 100% means all.
pub fn percent(part: Int, whole: Int) -> Text {
  if whole == 0 { "0%" } else { "{part * 100 / whole}%" }
}

expect dollars(1_234_567) == "$1,234,567"
expect work(0) == "0.0 h" and work(90) == "1.5 h" and work(598) == "10.0 h"
expect percent(999, 1000) == "99%" and percent(0, 0) == "0%"
