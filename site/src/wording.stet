// How the page writes times, places and orders.
import ./condition { Condition }
import ./drive { Order }
import ./logbook { section_name }
import ./support { Plan }

// Work begins at six in the morning of day 1.
const first_hour = 6

pub fn clock(hour: Int) -> Text {
  since_midnight = hour + first_hour
  "Day {since_midnight / 24 + 1}, {(since_midnight % 24).zero_pad(2)}:00"
}

pub fn stretch(from: Int, to: Int) -> Text { "{from}–{to} m" }

// Some meters, in order, as the stretches that they make up.
pub fn stretches(meters: [Size]) -> Text {
  var runs = List<Text>(), first = 0
  for at, meter in meters {
    if meters.get(at + 1) == meter + 1 { continue }
    runs.push(stretch(meters[first], meter + 1))
    first = at + 1
  }

  runs.join(", ")
}

// A meter's ground as it was found, and what's been done to it since.
pub fn ground_now(meter: Condition) -> Text {
  meter.ground.noun() + match (meter.is_drained, meter.is_grouted) {
    (false, false) => ""
    (true, false) => ", now drained"
    (false, true) => ", now grouted"
    (true, true) => ", now drained and grouted"
  }
}

pub fn measure(amount: F64?, unit: Str) -> Text {
  known = amount else return "–"
  "{known.to_fixed(1)} {unit}"
}

pub fn due(hours_left: Int) -> Text {
  if hours_left < 0 { return "{-hours_left} h overdue" }
  if hours_left == 0 { "now" } else { "in {hours_left} h" }
}

pub fn against_par(hours_over: Int) -> Text {
  if hours_over == 0 { return "which is exactly par" }
  "which is {hours_over.abs()} h {if hours_over < 0 { "under" } else { "over" }} par"
}

pub fn round(plan: Plan) -> Text { "{plan.length} m with class {plan.support.numeral}" }

pub fn command(order: Order) -> Text {
  match order {
    :probe => "Drill a probe"
    :read_markers => "Read the markers"
    :advance(plan) => "Advance {round(plan)}"
    :reinforce(section, remedy) => "{remedy.label} for {section_name(section)}"
    :treat(kind) => "{kind.label} the ground ahead"
  }
}

expect stretches([0, 1, 4, 6, 7]) == "0–2 m, 4–5 m, 6–8 m"
expect due(0) == "now"
expect clock(0) == "Day 1, 06:00"
expect clock(18) == "Day 2, 00:00"
expect against_par(-3) == "which is 3 h under par"
