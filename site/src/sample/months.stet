// Makes up a month of cases. A month has the same cases on every visit.
import random
import ../model/cases { Alert, Dollars, Hours, Minutes, Verdict }
import ./sample { Sample }
import ./stories { Story, Truth }

pub table Month | label: Str | first_id: Int {
  october       | "October"  | 10_001
  november      | "November" | 20_001
  december      | "December" | 30_001
}

pub fn sample_for(month: Month) -> Sample {
  var rng = random.new(month.first_id)
  var episodes = List<Int>()
  for position, story in stories.stories {
    episodes.grow_by(story.count * rng.between(85, 115) / 100, position)
  }

  rng.shuffle(edit episodes)

  var sample = Sample(month.first_id)
  for position in episodes {
    story = stories.stories[position]
    alerts = draw_alerts(story, edit rng)
    verdict = draw_verdict(story.truth, edit rng)
    sample.add(alerts, verdict, is_reviewed: rng.below(100) >= story.unreviewed_percent)
  }

  sample
}

fn draw_alerts(story: Story, edit rng: random.Rng) -> List<Alert> {
  start = rng.between(0, story.slowness)
  var alerts = List<Alert>()
  for signal in story.signals {
    if rng.below(100) >= signal.percent { continue }
    hour = Hours(start + rng.between(signal.from_hour, signal.to_hour))
    alerts.push(Alert { rule: signal.rule.in_book(), hour })
    if stories.duplicate_of(signal.rule) is some(twin) {
      alerts.push(Alert { rule: twin.in_book(), hour })
    }
  }

  alerts.sorted_by(alert => alert.hour)
}

fn draw_verdict(truth: Truth, edit rng: random.Rng) -> Verdict {
  match truth {
    :innocent => :false_alarm(Minutes(rng.between(8, 32)))
    :fraud(kind, usual_loss) => {
      // A product of two draws gives many modest losses and a few large ones.
      loss = usual_loss * rng.between(30, 170) * rng.between(30, 170) / 10_000
      :fraud(kind.in_book(), Dollars(loss))
    }
  }
}
