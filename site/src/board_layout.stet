// Where the cords run on the switchboard. Across, the gap is 100 units wide. Down, a heading or a
// rule takes one unit, so the drawing can stretch to fit the rows beside it.
import ./model/rules { Family, Rule }

// The rules are in two banks that face each other, or on a narrow screen, in one column.
pub table Layout | families_per_bank: Int {
  facing         | 4
  stacked        | 8
}

const slots_per_family = 6

pub fn Layout.height(self) -> Int { @families_per_bank * slots_per_family }

data Socket { x: F64, y: F64 }

fn Layout.socket_of(self, rule: Rule) -> Socket {
  family = Int(rule.family)
  place = rule.family.rules().find(rule) else panic("a rule is in its own family")
  slot = family % @families_per_bank * slots_per_family + 1 + place
  Socket { x: if family < @families_per_bank { 0.0 } else { 100.0 }, y: F64(slot) + 0.5 }
}

// Returns the SVG path of the cord between two rules. One that stays in its bank loops further out
// the further apart its ends are, so that short loops nest inside long ones.
pub fn Layout.cord(self, one: Rule, other: Rule) -> Text {
  (from, to) = (@socket_of(one), @socket_of(other))
  span = (from.y - to.y).abs() / F64(@height())
  furthest = if self == :facing { 85.0 } else { 140.0 }
  reach = if from.x == to.x { (furthest * span.sqrt()).round() } else { 50.0 }
  "M {from.x} {from.y} C {inward(from.x, reach)} {from.y} {inward(to.x, reach)} {to.y} {to.x} {to.y}"
}

fn inward(x: F64, distance: F64) -> F64 {
  if x == 0.0 { distance } else { x - distance }
}

expect Layout.facing.cord(:overseas_spike, :spend_jump) == "M 0 1.5 C 50 1.5 50 23.5 100 23.5"
expect Layout.facing.cord(:swap_then_code, :password_reset) == "M 100 1.5 C 57 1.5 57 7.5 100 7.5"
expect Layout.stacked.cord(:swap_then_code, :id_mismatch) == "M 0 25.5 C 70 25.5 70 37.5 0 37.5"
