// Chooses the remedy for a section that's in trouble.
import ./creep { collapse_millimeters }
import ./ground { full_squeeze }
import ./logbook { Logbook }
import ./prognosis { fate_with }
import ./support { Remedy, thousandths_kept }

// A remedy has to stop a wall this far short of a cave-in, since the fit is only an estimate.
const margin_millimeters = 10.0

// The lightest unused remedy that would stop a section in time, or else the strongest. It's none
// while the last one hasn't had the three readings that it takes to judge it.
pub fn next_remedy(book: Logbook, section: Size) -> Remedy? {
  claim if result is some(remedy) { not book.has_remedy(section, remedy) }

  if book.readings_since_remedy(section).size < 3 { return none }
  unused = unused_remedies(book, section)
  unused.first_where(remedy => stops_in_time(book, section, remedy)) else unused.last()
}

// The strongest unused remedy, if it would no longer stop a section after this many more hours.
pub fn urgent_remedy(book: Logbook, section: Size, delay: Size) -> Remedy? {
  claim if result is some(remedy) { not book.has_remedy(section, remedy) }

  strongest = try unused_remedies(book, section).last()
  if fate_with(book, section, strongest, book.hour + delay) == :caves_in { strongest } else { none }
}

// From the lightest to the strongest.
fn unused_remedies(book: Logbook, section: Size) -> List<Remedy> {
  Remedy.all.filter(remedy => not book.has_remedy(section, remedy))
}

// A wall coasts on after it's been reinforced, and farther the less strength there is to spare.
fn stops_in_time(book: Logbook, section: Size, remedy: Remedy) -> Bool {
  squeeze = if book.worst_ground(section).may_squeeze() { full_squeeze } else { 0 }
  spare = remedy.strength - book.shortfall(section) - squeeze
  if spare < 0 { return false }
  curve = creep.fit_section(book, section) else panic("trouble takes three readings to show")
  closed = curve.millimeters_at(F64(book.hour))
  speed = curve.millimeters_at(F64(book.hour + 1)) - closed
  coasting = speed * 1000.0 / F64(1000 - thousandths_kept(spare))
  closed + coasting < collapse_millimeters - margin_millimeters
}
