// A squeezing wall slows down at first, and turns only when the squeeze outgrows its support. So
// early readings can't show that it's safe, and this finds the sections that need later ones.
import ./ground { squeeze_after }
import ./logbook { Logbook }

// A section that would be speeding up in the coming hour if its band squeezed, where no marker has
// yet been able to tell whether that band does.
pub fn suspect(book: Logbook) -> Size? {
  at_risk = book.section_indexes().filter(section => would_give_way(book, section, book.hour + 1))
  tested = at_risk.filter(section => is_tested(book, section))
  known = tested.map(section => book.worst_band(section))
  at_risk.first_where(section => not known.has(book.worst_band(section)))
}

// A squeeze would have shown as acceleration in any three readings after the turn.
fn is_tested(book: Logbook, section: Size) -> Bool {
  book.markers[section].readings.count(reading => would_give_way(book, section, reading.hour)) >= 3
}

// Whether a squeeze would have been too much by this hour for the support that the section has now.
fn would_give_way(book: Logbook, section: Size, hour: Int) -> Bool {
  book.worst_ground(section).may_squeeze()
    and book.shortfall(section) + squeeze_after(hour - book.sections[section].finished_hour) > 0
}
