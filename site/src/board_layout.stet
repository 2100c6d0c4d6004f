// Where the cords run on the switchboard. Across, the gap is 100 units wide. Down, a heading or a
// rule takes one unit, so the drawing can stretch to fit the rows beside it.
import ./model/rules { Rule, Rulebook }

// The rules are in two banks that face each other, or on a narrow screen, in one column.
pub type Layout = facing | stacked

pub type Slot = heading(Text) | jack(Rule)

pub data Board { layout: Layout, left: List<Slot>, right: List<Slot> }

pub fn Board.new(book: Rulebook, layout: Layout) -> Board {
  rules = book.rules()
  half = rules.size.ceil_div(2)
  Board { layout, left: bank_of(rules[..half], book), right: bank_of(rules[half..], book) }
}

fn bank_of(rules: [Rule], book: Rulebook) -> List<Slot> {
  var slots = List<Slot>()
  for rule in rules {
    if book.entry(rule).family is some(family) { slots.push_unique(:heading(family)) }
    slots.push(:jack(rule))
  }

  slots
}

pub fn Board.height(self) -> Int {
  if @layout == :facing { max(@left.size, @right.size) } else { @left.size + @right.size }
}

data Socket { x: F64, y: F64 }

fn Board.socket_of(self, rule: Rule) -> Socket {
  if @left.find(:jack(rule)) is some(slot) { return Socket { x: 0.0, y: F64(slot) + 0.5 } }
  slot = @right.find(:jack(rule)) else panic("a rule is in one of the banks")
  match @layout {
    :facing => Socket { x: 100.0, y: F64(slot) + 0.5 }
    :stacked => Socket { x: 0.0, y: F64(@left.size + slot) + 0.5 }
  }
}

// Returns the SVG path of the cord between two rules. One that stays in its bank loops further out
// the further apart its ends are, so that short loops nest inside long ones.
pub fn Board.cord(self, one: Rule, other: Rule) -> Text {
  (from, to) = (@socket_of(one), @socket_of(other))
  span = (from.y - to.y).abs() / F64(@height())
  furthest = if @layout == :facing { 85.0 } else { 140.0 }
  reach = if from.x == to.x { (furthest * span.sqrt()).round() } else { 50.0 }
  "M {from.x} {from.y} C {inward(from.x, reach)} {from.y} {inward(to.x, reach)} {to.y} {to.x} {to.y}"
}

fn inward(x: F64, distance: F64) -> F64 {
  if x == 0.0 { distance } else { x - distance }
}
