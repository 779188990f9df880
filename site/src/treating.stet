// Works out whether a treatment would pay for itself, on the ground that's already probed.
import ./logbook { Logbook }
import ./planning { advised_hours, best_plan, conditions_ahead, fewest_hours }
import ./treatment { Treatment }

// The hours of digging that a treatment would save. A drain may count the grouting that it allows.
pub data Saving { kind: Treatment, counts_grout: Bool = false, hours: Int }

pub fn Saving.cost(self) -> Int {
  @kind.hours + if @counts_grout { Treatment.grout.hours } else { 0 }
}

fn Saving.gain(self) -> Int { @hours - @cost() }

// The treatment that gains the most, if any saves more hours than it takes.
pub fn best_saving(book: Logbook) -> Saving? {
  var best: Saving? = none
  for found in [saving_alone(book, :drain), saving_alone(book, :grout), saving_by_both(book)] {
    if found is some(saving) and saving.gain() > (best?.gain() else 0) { best = saving }
  }

  best
}

fn saving_alone(book: Logbook, kind: Treatment) -> Saving? {
  Saving { kind, hours: try hours_saved(book, try with_treatment(book, kind)) }
}

// The grout counts only if the drain opens up more meters to it, and it would be advised next.
fn saving_by_both(book: Logbook) -> Saving? {
  drained = try with_treatment(book, :drain)
  if drained.treatable(:grout) == book.treatable(:grout) { return none }
  if (try saving_alone(drained, :grout)).gain() <= 0 { return none }
  hours = try hours_saved(book, try with_treatment(drained, :grout))
  Saving { kind: :drain, counts_grout: true, hours }
}

// It's none if the next round would be the same anyway, since a treatment reaches farther after it.
fn hours_saved(untreated: Logbook, treated: Logbook) -> Int? {
  if best_plan(untreated) == best_plan(treated) { return none }

  // A treatment gets no credit for hours that a better choice of rounds would have saved.
  fewest_hours(conditions_ahead(untreated, untreated.seen))
    - advised_hours(conditions_ahead(treated, treated.seen))
}

fn with_treatment(book: Logbook, kind: Treatment) -> Logbook? {
  if book.treatable(kind).is_empty() { return none }
  var treated = book
  treated.record_treatment(kind)
  treated
}
