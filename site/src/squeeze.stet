// What the readings say about squeezing schist. A squeezing wall slows down at first, and turns
// only when the squeeze outgrows its support. So early readings can't show that it's safe.
//
// A band is suspected until it's been tested by later readings, whichever way those come out. Its
// squeeze is known once a section has shown it.
import ./ground { Ground, band_at, squeeze_after }
import ./logbook { Logbook }

// A section that would be speeding up in the coming hour if its band squeezed, where that band
// hasn't been tested.
pub fn suspect(book: Logbook) -> Size? {
  at_risk = book.section_indexes().filter(section => would_give_way(book, section, book.hour + 1))
  tested = at_risk.filter(section => is_tested(book, section))
  tested_bands = tested.map(section => book.worst_band(section))
  at_risk.first_where(section => not tested_bands.has(book.worst_band(section)))
}

// A squeeze would have shown as acceleration in any three readings after the turn.
fn is_tested(book: Logbook, section: Size) -> Bool {
  book.markers[section].readings.count(reading => would_give_way(book, section, reading.hour)) >= 3
}

// Whether a squeeze would have been too much by this hour for the support that the section has now.
fn would_give_way(book: Logbook, section: Size, hour: Int) -> Bool {
  book.worst_ground(section).may_squeeze()
    and book.shortfall(section) + squeeze_after(hour - book.sections[section].finished_hour) > 0
}

// The section that has shown a squeeze in the band at the face, if one has. It was reinforced, and
// sped up while its support should have been enough. `line` is the ground that's been seen, and may
// go on with a guess at the rest.
pub fn shown_by(book: Logbook, line: [Ground]) -> Size? {
  book.reinforcements.map(added => added.section).last_where(section => {
    band_at(line, book.worst_meter(section)).has(book.face) and shows_squeeze(book, section)
  })
}

// Only the readings since a section has had the strength for its load can show a squeeze.
fn shows_squeeze(book: Logbook, section: Size) -> Bool {
  (dug, marker) = (book.sections[section], book.markers[section])
  (load, added) = (book.load(section), book.reinforcements_of(section))
  first_held = marker.readings.first_where(reading => dug.strength_at(added, reading.hour) >= load)
  first_held is some(reading) and marker.has_accelerated(since: reading.hour)
}
