// What the team has decided, on each of two sides: the made-up months, and its own file. This is
// what's saved, and what Undo goes back through.
import json { Json }
import ./alphabet
import ./model/choices { Choices, SavedChoices }
import ./sample/carrier { CarrierFraud, CarrierRule }
import ./sample/months { Month }

pub data MonthsSide {
  month: Month = :december,
  choices: SavedChoices<CarrierRule, CarrierFraud> = SavedChoices {},
  reviewed: List<Int> = [],
}

pub MonthsSide is Json

pub data FileSide { is_shown: Bool = false, choices: SavedChoices<Text, Text> = SavedChoices {} }
pub FileSide is Json

pub data Sides { months: MonthsSide, file: FileSide }

// One of the two sides. A file's comes with the names that its choices go by.
pub type Side = months | file(rule_names: List<Text>, type_names: List<Text>)

// A type that's listed under "Can't wait". If no fraud of it has been confirmed, it's only listed
// because it's ticked.
pub data Tickable { key label: Text, is_ticked: Bool, is_confirmed: Bool }

// What's been decided on a side, in the same shape for either.
pub data Decided { choices: Choices, tickable: List<Tickable>, is_untouched: Bool }

pub fn Sides.decided_on(self, side: Side) -> Decided {
  match side {
    :months => @months.decided()
    :file(rule_names, type_names) => @file.decided(rule_names, type_names)
  }
}

fn MonthsSide.decided(self) -> Decided {
  Decided {
    choices: @choices.among(CarrierRule.all, CarrierFraud.all),
    tickable: CarrierFraud.all.map(kind => Tickable {
      label: kind.label,
      is_ticked: @choices.ticks().has(kind),
      is_confirmed: true,
    }),
    is_untouched: self == MonthsSide { month: @month },
  }
}

// Choices for rules that the file lacks are out of sight, so they leave it untouched.
fn FileSide.decided(self, rule_names: [Text], type_names: [Text]) -> Decided {
  shown = @choices.among(rule_names, type_names)
  Decided {
    choices: shown,
    tickable: alphabet.in_order(type_names + @choices.ticks()).map(name => Tickable {
      label: name,
      is_ticked: @choices.ticks().has(name),
      is_confirmed: type_names.has(name),
    }),
    is_untouched: shown == Choices(shown.rule_count),
  }
}

pub fn Sides.change_choices(edit self, side: Side, make_change: fn(edit Choices)) {
  match side {
    :months => @months.choices.change(CarrierRule.all, CarrierFraud.all, make_change)
    :file(rule_names, type_names) => @file.choices.change(rule_names, type_names, make_change)
  }
}

pub fn Sides.set_tick(edit self, side: Side, label: Text, is_ticked: Bool) {
  match side {
    :months => {
      kind = CarrierFraud.all.first_where(each => each.label == label) else panic("it's listed")
      @months.choices.set_tick(CarrierRule.all, CarrierFraud.all, kind, is_ticked)
    }
    :file(rule_names, type_names) =>
      @file.choices.set_tick(rule_names, type_names, label, is_ticked)
  }
}

pub fn Sides.start_over(edit self, side: Side) {
  match side {
    :months => @months = MonthsSide { month: @months.month }
    :file(_, _) => @file.choices = SavedChoices {}
  }
}
