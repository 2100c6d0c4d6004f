// Makes up a month of cases. A month has the same cases on every visit.
import random
import ../model/caseload { has_no_repeat }
import ../model/cases { Alert, Case, Dollars, Hours, Minutes, Verdict }
import ./stories { Story, Truth }

pub table Month | label: Str | first_id: Int {
  october       | "October"  | 10_001
  november      | "November" | 20_001
  december      | "December" | 30_001
}

// `findings` has what a reviewer would find in each unreviewed case. It's private, so that the
// only way to learn one is to review the case.
pub type Sample { first_id: Int, cases: List<Case> = [], findings: Map<Int, Verdict> = Map() }
  claim every position, case in @cases { case.id == @first_id + position }

// Returns the month's cases as they stand once those with the given ids have been reviewed.
pub fn Sample.cases_after(self, reviewed: [Int]) -> List<Case> {
  claim has_no_repeat(result)

  @cases.map(case => {
    if @findings.get(case.id) is some(verdict) and reviewed.has(case.id) {
      Case { ..case, verdict }
    } else {
      case
    }
  })
}

pub fn sample_for(month: Month) -> Sample {
  var rng = random.new(month.first_id)
  var episodes = List<Int>()
  for position, story in stories.stories {
    episodes.grow_by(story.count * rng.between(85, 115) / 100, position)
  }

  rng.shuffle(edit episodes)

  var sample = Sample { first_id: month.first_id }
  for position in episodes { sample.add(stories.stories[position], edit rng) }

  sample
}

fn Sample.add(edit self, story: Story, edit rng: random.Rng) {
  id = @first_id + @cases.size
  alerts = draw_alerts(story, edit rng)
  verdict = draw_verdict(story.truth, edit rng)
  if rng.below(100) < story.unreviewed_percent {
    @findings[id] = verdict
    @cases.push(Case { id, verdict: :unreviewed, alerts })
  } else {
    @cases.push(Case { id, verdict, alerts })
  }
}

fn draw_alerts(story: Story, edit rng: random.Rng) -> List<Alert> {
  start = rng.between(0, story.slowness)
  var alerts = List<Alert>()
  for signal in story.signals {
    if rng.below(100) >= signal.percent { continue }
    hour = Hours(start + rng.between(signal.from_hour, signal.to_hour))
    alerts.push(Alert { rule: signal.rule, hour })
    if stories.duplicate_of(signal.rule) is some(rule) { alerts.push(Alert { rule, hour }) }
  }

  alerts.sorted_by(alert => alert.hour)
}

fn draw_verdict(truth: Truth, edit rng: random.Rng) -> Verdict {
  match truth {
    :innocent => :false_alarm(Minutes(rng.between(8, 32)))
    :fraud(kind, usual_loss) => {
      // A product of two draws gives many modest losses and a few large ones.
      loss = usual_loss * rng.between(30, 170) * rng.between(30, 170) / 10_000
      :fraud(kind, Dollars(loss))
    }
  }
}
