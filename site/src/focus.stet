// What someone has picked to look at. None of it is saved, or changes what's called safe.
import ./desk
import ./model/buckets { Bucket }
import ./model/credit { Credit }
import ./model/lens { Lens }
import ./model/rules { Rule }

// The cases that held up a rule when they were listed. They narrow only the table of cases.
pub data Listed { rule: Rule, ids: Set<Int> }

data Picks { source: Text = "", lens: Lens = Lens {}, listed: Listed? = none }

var latest = Picks {}

// What was picked among other rules and cases would mean something else among these.
live picks = if @latest.source == desk.source { @latest } else { Picks { source: desk.source } }

task forget_other_picks {
  restart on desk.source

  @latest = @picks
}

pub live picked = @picks.lens
pub live listed = @picks.listed

// The switchboard keeps its other rules in view while one is picked, so it follows only the charts.
live buckets = @picked.buckets

pub live board_cases = Lens { buckets: @buckets }.narrow(desk.cases, desk.off)

live credits = desk.book.rules().map(rule => credit.credit_for(@board_cases.list, rule, desk.off))

pub fn credit_of(rule: Rule) -> Credit { @credits[Int(rule)] }

pub fn clear() { @latest = Picks { source: desk.source } }

pub fn toggle_bucket(bucket: Bucket) { @latest.lens.toggle(bucket) }

// Picks one rule or a pair, or with an empty list, lets go of them.
pub fn inspect(rules: [Rule]) { @latest.lens.rules = rules }

pub fn list_only(take cases: Listed?) { @latest.listed = cases }
