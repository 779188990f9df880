// A marker is a pair of pins in the walls. Each reading says how far they have closed since the
// marker was set. Everything here is in whole numbers, so that the alarms are exact.

// The most hours that may pass between one reading and the next.
pub const reading_interval = 24

// A section whose walls have closed by this many microns has caved in.
pub const collapse_microns = 150_000

pub data Reading { hour: Size, microns: Size }

pub fn Reading.millimeters(self) -> F64 { F64(@microns) / 1000.0 }

pub type Marker { pub readonly readings: List<Reading> }
  claim not @readings.is_empty()
  claim every i in 1..@readings.size { @readings[i - 1].hour < @readings[i].hour }

pub fn Marker.new(hour: Size) -> Marker { Marker { readings: [Reading { hour, microns: 0 }] } }

pub fn Marker.record(edit self, reading: Reading) {
  require reading.hour > @latest().hour
  claim @readings == old @readings + [reading]

  @readings.push(reading)
}

pub fn Marker.latest(self) -> Reading {
  claim @readings.last() == result

  @readings[@readings.size - 1]
}

pub fn Marker.due_hour(self) -> Int { @latest().hour + reading_interval }

pub fn Marker.is_overdue(self, now: Int) -> Bool {
  claim result == (now - @readings[@readings.size - 1].hour > 24)

  now > @due_hour()
}

// Whether the walls closed faster between the last two readings than between the two before.
// There's no tolerance, and only a new reading can change the answer.
pub fn Marker.is_accelerating(self) -> Bool {
  claim result == shows_acceleration(@readings)

  count = @readings.size
  count >= 3 and speeds_up(@readings[count - 3], @readings[count - 2], @readings[count - 1])
}

// Whether any three readings in a row, from that hour on, have shown acceleration.
pub fn Marker.has_accelerated(self, since: Size = 0) -> Bool {
  any i in 2..@readings.size {
    @readings[i - 2].hour >= since and speeds_up(@readings[i - 2], @readings[i - 1], @readings[i])
  }
}

// The two speeds are compared by cross-multiplying, which rounds nothing.
pub fn speeds_up(first: Reading, second: Reading, third: Reading) -> Bool {
  earlier = i128(second.microns - first.microns) * (third.hour - second.hour)
  later = i128(third.microns - second.microns) * (second.hour - first.hour)
  later > earlier
}

// Acceleration as it looks on a chart: the last reading but one lies below the straight line
// between its neighbors.
pub spec fn shows_acceleration(readings: [Reading]) -> Bool {
  if readings.size < 3 { return false }
  (a, b, c) =
    (readings[readings.size - 3], readings[readings.size - 2], readings[readings.size - 1])
  (b.microns - a.microns) * (c.hour - a.hour) < (c.microns - a.microns) * (b.hour - a.hour)
}

// The speed between the last two readings, in millimeters a day.
pub fn Marker.speed(self) -> F64? {
  [.., before, last] = @readings else return none
  (last.millimeters() - before.millimeters()) * 24.0 / F64(last.hour - before.hour)
}
