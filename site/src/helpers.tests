import ./marker { Marker, Reading }

// A marker that was set at hour 0, with these later readings, each an hour and its microns.
pub fn marker_with(readings: [(Size, Size)]) -> Marker {
  var made = Marker(0)
  for (hour, microns) in readings { made.record(Reading { hour, microns }) }
  made
}
