// What holds the tunnel open, and how long it takes to install.
import json { Json }
import ./condition { Condition }
import ./ground { RoundLength }

const blasting_hours = 4

// The initial support classes, from the lightest to the heaviest.
pub table Support | numeral: Str | label: Str     | strength: Int | minutes_per_meter: Int {
  spot_bolts      | "I"          | "Spot bolts"   | 14            | 30
  shotcrete       | "II"         | "Shotcrete"    | 24            | 60
  girders         | "III"        | "Girders"      | 34            | 120
  arches          | "IV"         | "Steel arches" | 50            | 180
}

// What can be added to a section later. Its strength adds to that of the initial support.
pub table Remedy | label: Str    | strength: Int | hours: Size {
  long_bolts     | "Long bolts"  | 10            | 4
  closed_ring    | "Closed ring" | 20            | 10
  new_lining     | "New lining"  | 50            | 20
}

// The choices for one advance.
pub data Plan { length: RoundLength, support: Support }
pub Plan is Json

pub fn Plan.hours(self) -> Size {
  blasting_hours + (@length * @support.minutes_per_meter).ceil_div(60)
}

// The lightest class that carries a load, or the heaviest if none does.
pub fn lightest_for(load: Int) -> Support {
  claim every other: Support {
    if other.strength >= load { load <= result.strength <= other.strength }
  }

  Support.all.first_where(support => support.strength >= load) else :arches
}

// No ground is a dead end. A new lining holds it, however badly the round was planned.
claim every meter: Condition {
  every plan: Plan {
    meter.load(plan.length) <= plan.support.strength + Remedy.new_lining.strength
  }
}
