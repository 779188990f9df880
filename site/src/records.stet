// The logbook as rows for its tables.
import fields { Fields }
import ./creep { Trend }
import ./logbook { Logbook }
import ./support { Support }
import ./wording { stretches }

pub data MarkerRow {
  section: Size,
  trend: Trend,
  closed: F64,
  speed: F64?,
  readings: Int,
  hours_left: Int,
}

pub MarkerRow is Fields

pub fn marker_rows(book: Logbook) -> List<MarkerRow> {
  // Each section has a row, with its own trend and its own deadline.
  claim result.size == book.sections.size
  claim every index, marker in book.markers {
    (result[index].section, result[index].trend, result[index].hours_left)
      == (index, creep.trend_of(book, index), marker.latest().hour + 24 - book.hour)
  }

  book.section_indexes().map(section => {
    marker = book.markers[section]
    MarkerRow {
      section,
      trend: creep.trend_of(book, section),
      closed: marker.latest().millimeters(),
      speed: marker.speed(),
      readings: marker.readings.size,
      hours_left: marker.due_hour() - book.hour,
    }
  })
}

pub data SupportRow { section: Size, from: Int, to: Int, support: Support, ground: Text, hour: Int }
pub SupportRow is Fields

pub fn support_rows(book: Logbook) -> List<SupportRow> {
  // The table has each section once, with its own meters and its own class.
  claim result.size == book.sections.size
  claim every index, dug in book.sections {
    (result[index].section, result[index].from, result[index].to, result[index].support)
      == (index, dug.from, dug.from + dug.length, dug.support)
  }

  book.section_indexes().map(section => {
    dug = book.sections[section]
    SupportRow {
      section,
      from: dug.from,
      to: dug.to(),
      support: dug.support,
      ground: book.worst_ground(section).noun(),
      hour: dug.finished_hour,
    }
  })
}

pub data ReinforcementRow { section: Size, from: Int, to: Int, remedy: Text, hour: Int }
pub ReinforcementRow is Fields

pub fn reinforcement_rows(book: Logbook) -> List<ReinforcementRow> {
  // The table has each reinforcement once, with its own remedy and hour, and its section's meters.
  claim result.size == book.reinforcements.size
  claim every index, added in book.reinforcements {
    (row, dug) = (result[index], book.sections[added.section])
    (row.section, row.from, row.to, row.hour)
        == (added.section, dug.from, dug.from + dug.length, added.hour)
      and row.remedy == added.remedy.label
  }

  book.reinforcements.map(added => {
    dug = book.sections[added.section]
    ReinforcementRow {
      section: added.section,
      from: dug.from,
      to: dug.to(),
      remedy: added.remedy.label,
      hour: added.hour,
    }
  })
}

pub data TreatmentRow { kind: Text, from: Size, meters: Text, hour: Int }
pub TreatmentRow is Fields

pub fn treatment_rows(book: Logbook) -> List<TreatmentRow> {
  // The table has each treatment once, with its own kind, meters and hour.
  claim result.size == book.treatments.size
  claim every index, done in book.treatments {
    row = result[index]
    row.kind == done.kind.label
      and row.meters == stretches(done.meters)
      and row.hour == done.finished_hour
  }

  book.treatments.map(done => TreatmentRow {
    kind: done.kind.label,
    from: done.meters[0],
    meters: stretches(done.meters),
    hour: done.finished_hour,
  })
}
