// Chooses the remedy for a section that's in trouble. creep.stet says which forecast does what.
import ./creep { collapse_millimeters, final_if_reinforced }
import ./ground { full_squeeze }
import ./logbook { Logbook }
import ./prognosis { fate_with }
import ./support { Remedy }

// A remedy has to stop a wall this far short of a cave-in, since the fit is only an estimate.
const margin_millimeters = 10.0

// The lightest unused remedy that would stop a section in time, or else the strongest. It's none
// while the last one hasn't had the three readings that it takes to judge it.
pub fn next_remedy(book: Logbook, section: Size) -> Remedy? {
  claim if result is some(remedy) { not book.has_remedy(section, remedy) }

  if book.readings_since_remedy(section).size < 3 { return none }
  unused = unused_remedies(book, section)
  unused.first_where(remedy => stops_in_time(book, section, remedy)) else unused.last()
}

// The strongest unused remedy, if it would no longer stop a section after this many more hours.
pub fn urgent_remedy(book: Logbook, section: Size, delay: Size) -> Remedy? {
  claim if result is some(remedy) { not book.has_remedy(section, remedy) }

  strongest = try unused_remedies(book, section).last()
  if fate_with(book, section, strongest, book.hour + delay) == :caves_in { strongest } else { none }
}

// From the lightest to the strongest.
fn unused_remedies(book: Logbook, section: Size) -> List<Remedy> {
  Remedy.all.filter(remedy => not book.has_remedy(section, remedy))
}

// Dry schist is taken to squeeze, so its remedy has to carry that too.
fn stops_in_time(book: Logbook, section: Size, remedy: Remedy) -> Bool {
  squeeze = if book.worst_ground(section).may_squeeze() { full_squeeze } else { 0 }
  spare = remedy.strength - book.shortfall(section) - squeeze
  spare >= 0
    and final_if_reinforced(book, section, spare) < collapse_millimeters - margin_millimeters
}
