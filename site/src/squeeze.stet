// A squeezing wall slows down at first, and turns only when the squeeze outgrows its support. So
// early readings can't show that it's safe, and this finds the sections that need later ones.
import ./ground { squeeze_after }
import ./logbook { Logbook }

// A section that would be speeding up in the coming hour if its band squeezed, where no marker has
// yet been able to tell whether that band does.
pub fn suspect(book: Logbook) -> Size? {
  at_risk = book.section_indexes().filter(index => would_give_way(book, index, book.hour + 1))
  tested = at_risk.filter(index => is_tested(book, index))
  known = tested.map(index => book.worst_band(book.sections[index]))
  at_risk.first_where(index => not known.has(book.worst_band(book.sections[index])))
}

// A squeeze would have shown as acceleration in any three readings after the turn.
fn is_tested(book: Logbook, index: Size) -> Bool {
  book.markers[index].readings.count(reading => would_give_way(book, index, reading.hour)) >= 3
}

// Whether a squeeze would have been too much by this hour for the support that the section has now.
fn would_give_way(book: Logbook, index: Size, hour: Int) -> Bool {
  section = book.sections[index]
  book.worst_ground(section).may_squeeze()
    and book.shortfall(index) + squeeze_after(hour - section.finished_hour) > 0
}
