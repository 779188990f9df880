// Chooses the length and support of the next round, from the probes and from how the last sections
// behaved.
import ./condition { Condition, find_worst }
import ./ground { Ground, band_at, longest_round }
import ./logbook { Logbook }
import ./squeeze
import ./support { Plan, lightest_for }

// The meters from the face on, as a round would meet them. `line` is the ground that's been seen,
// and may go on with a guess at the rest.
pub fn conditions_ahead(book: Logbook, line: [Ground]) -> List<Condition> {
  squeezing = squeeze.shown_by(book, line).map(_ => band_at(line, book.face))
  List.filled_by(line.size - book.face, offset => {
    meter = book.face + offset
    found = if meter < book.seen.size {
      book.condition(meter)
    } else {
      Condition { ground: line[meter] }
    }

    is_in_band = squeezing is some(band) and band.has(meter)
    Condition { ..found, is_known_to_squeeze: is_in_band and found.ground.may_squeeze() }
  })
}

// Whether the whole round has been probed, and the class carries every meter of it.
pub fn is_sound(plan: Plan, ahead: [Condition]) -> Bool {
  plan.length <= ahead.size
    and ahead[..plan.length].all(meter => meter.load(plan.length) <= plan.support.strength)
}

// The quickest round for each meter gained, among those that loosen no rock. It's none if the probe
// doesn't reach far enough for a full round.
pub fn best_plan(book: Logbook) -> Plan? {
  claim if result is some(plan) { is_sound(plan, conditions_ahead(book, book.seen)) }
  claim if book.probed_ahead().size >= min(longest_round, book.meters_left()) > 0 {
    result is not none
  }

  ahead = conditions_ahead(book, book.seen)
  if ahead.size < book.meters_left() and ahead.all(meter => meter.span() > ahead.size) {
    return none
  }

  quickest_plan(ahead)
}

fn quickest_plan(ahead: [Condition]) -> Plan? {
  plans = careful_plans(ahead).filter(plan => is_sound(plan, ahead))
  plans.min_by(plan => plan.hours() * 60 / plan.length)
}

// How long the advice's rounds would take to dig all of these meters.
pub fn advised_hours(ahead: [Condition]) -> Int {
  var dug = 0, hours = 0
  while quickest_plan(ahead[dug..]) is some(plan) {
    dug += plan.length
    hours += plan.hours()
  }

  hours
}

// The least that it could take, in sound rounds that loosen no rock. The advice looks only one
// round ahead, so it sometimes takes longer.
pub fn fewest_hours(ahead: [Condition]) -> Int {
  var hours_from = List.filled(ahead.size + 1, 0)
  for at in reverse 0..ahead.size {
    totals = careful_plans(ahead[at..]).map(plan => plan.hours() + hours_from[at + plan.length])
    hours_from[at] = totals.min() else panic("a single meter can always be dug")
  }

  hours_from[0]
}

// The longest come first, so that they win a tie.
fn careful_plans(ahead: [Condition]) -> List<Plan> {
  // A single meter of any ground can be dug soundly.
  claim ahead.is_empty() or (result.last() is some(shortest) and is_sound(shortest, ahead))

  var plans = List<Plan>()
  for length in reverse 1..=min(longest_round, ahead.size) {
    round = ahead[..length]
    if round.any(meter => meter.span() < length) { continue }
    load = round[find_worst(round, length)].load(length)
    plans.push(Plan { length, support: lightest_for(load) })
  }

  plans
}
