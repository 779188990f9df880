import ./ground { Ground, Rock }
import ./marker { Marker, Reading }

// A marker that was set at hour 0, with these later readings, each an hour and its microns.
pub fn marker_with(readings: [(Size, Size)]) -> Marker {
  var made = Marker(0)
  for (hour, microns) in readings { made.record(Reading { hour, microns }) }
  made
}

pub fn meters_of(count: Size, rock: Rock, is_wet: Bool = false) -> List<Ground> {
  List.filled(count, Ground { rock, is_wet })
}
