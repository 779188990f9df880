// Puts the reasons for the advice into words.
import ./advice { Advice, Doubt, is_on_hold }
import ./drive { probe_length }
import ./ground { full_squeeze }
import ./logbook { Logbook, section_name }
import ./planning
import ./squeeze
import ./treating { Saving }
import ./treatment { Treatment }
import ./wording

pub fn explain(advice: Advice, book: Logbook) -> Text {
  match advice.reason {
    :hold(section, :accelerating) =>
      "{section_name(section)} is closing faster than it was, so its support is losing."
    :hold(section, :awaiting_effect) =>
      "{section_name(section)} has been reinforced, but no reading has shown it slowing yet."
    :hold(section, :overdue) =>
      "Nobody knows what {section_name(section)} has done since its last reading."
    :doubt(section, :cannot_wait) => "Going by its rock and its support, {section_name(section)} is closing too fast to wait for another reading."
    :doubt(section, :slowing_too_late) =>
      "{section_name(section)} is slowing down, but its curve says that it would cave in first."
    :doubt(section, :not_settling) => "The curve for {section_name(section)} doesn't level off safely yet. Another reading will sharpen it."
    :doubt(section, :no_trend_yet) =>
      "{concern(section, book)} It takes three readings to show a trend."
    :doubt(section, :may_be_squeezing) => "If this schist squeezes, {section_name(section)} has begun to speed up by now. It takes three late readings to tell."
    :falling_due(section) =>
      "Otherwise the reading of {section_name(section)} would be late by the end of the next job."
    :unprobed => "A full round would go into rock that's only inferred. A probe shows the next {probe_length(book)} m, and any water in it."
    :worth_treating(saving) => worth_treating(saving, book)
    :all_clear => all_clear(book)
  }
}

fn concern(section: Size, book: Logbook) -> Text {
  name = section_name(section)
  if book.shortfall(section) > 0 { return "{name} has less support than its rock calls for." }

  if book.meters_left() == 0 {
    return "The tunnel can't be handed over until {name} is seen to settle."
  }

  "{name} is new, and in weak rock."
}

fn worth_treating(saving: Saving, book: Logbook) -> Text {
  meters = wording.stretches(book.treatable(saving.kind))
  gain = "{saving.hours} h of digging in the ground that's been probed."
  if saving.counts_grout {
    return "Draining {meters} lets grout hold. The two take {saving.cost()} h, and save {gain}"
  }

  "Treating {meters} takes {saving.cost()} h, and saves {gain}"
}

fn all_clear(book: Logbook) -> Text {
  if squeeze.shown_by(book, book.seen) is some(section) { return known_squeeze(section) }

  "No marker shows acceleration, no reading is overdue, and the probe covers the whole round."
}

pub fn known_squeeze(section: Size) -> Text {
  "{section_name(section)} showed that this band squeezes, which adds {full_squeeze} to its load."
}

// Why no round is recommended, when there's still rock to dig.
pub fn no_round(advice: Advice, book: Logbook) -> Text {
  needs_probe = planning.best_plan(book) is none
  if is_on_hold(book) {
    probe = if needs_probe { " and you probe ahead" } else { "" }
    return "No round is recommended until the hold ends{probe}."
  }

  :doubt(section, cause) =
    advice.reason else return "No round is recommended until you probe ahead."
  probe = if needs_probe { " You also need to probe ahead." } else { "" }
  "No round is recommended while {section_name(section)} {state_of(cause)}.{probe}"
}

// What's said of a wall in doubt, after its name.
table state_of(cause: Doubt) -> Str {
  :cannot_wait or :slowing_too_late => "needs reinforcing"
  :not_settling                     => "isn't settling"
  :no_trend_yet                     => "is being watched for a trend"
  :may_be_squeezing                 => "may be squeezing"
}

// What a treatment would do, or why it can't be ordered. It speaks only of meters that were probed.
pub fn offer(kind: Treatment, book: Logbook) -> Text {
  meters = book.treatable(kind)
  if not meters.is_empty() { return "Treats {wording.stretches(meters)}." }
  in_reach = book.conditions(book.face, book.face + book.probed_reach(kind))
  if in_reach.is_empty() { return "Nothing ahead has been probed." }
  near = if in_reach.size < kind.reach {
    "the {in_reach.size} m probed"
  } else {
    "the next {kind.reach} m"
  }

  match kind {
    :drain if in_reach.any(meter => meter.is_drained) => "The water in {near} is already drained."
    :drain => "Nothing is wet in {near}."
    :grout if in_reach.any(meter => meter.holds_water()) => "Water would wash it out. Drain first."
    :grout => "All of {near} is already grouted."
  }
}

// A sentence for each kind of alarm that's holding the face.
pub fn alarms(book: Logbook) -> List<Text> {
  accelerating = book.section_indexes().filter(section => book.markers[section].is_accelerating())
  overdue = book.section_indexes().filter(section => book.markers[section].is_overdue(book.hour))
  var found = List<Text>()
  if not accelerating.is_empty() { found.push("Accelerating: {names(accelerating)}.") }
  if not overdue.is_empty() { found.push("Reading overdue: {names(overdue)}.") }
  found
}

const most_names = 3

fn names(sections: [Size]) -> Text {
  listed = sections[..min(sections.size, most_names)].map(section_name).join(", ")
  if sections.size > most_names { "{listed} and {sections.size - most_names} more" } else { listed }
}

expect names([0, 1, 4]) == "S1, S2, S5"
expect names([0, 1, 4, 5, 6]) == "S1, S2, S5 and 2 more"
