// The scales of the creep chart.
import ./creep { Curve, collapse_millimeters }
import ./marker { Marker }

pub const width = 480.0
pub const height = 172.0
pub const left = 48.0
pub const right = 464.0
pub const top = 16.0
pub const bottom = 152.0

// Each axis has this many steps.
pub const steps = 4

// The chart reaches at least this far past the present.
const hours_ahead = 12

const millimeter_steps: List<Int> = [1, 2, 3, 5, 10, 15, 25, 40]
const curve_segments = 96

pub data Scales { first_hour: Int, hour_step: Int, millimeter_step: Int }

pub fn Scales.new(marker: Marker, curve: Curve?, now: Int) -> Scales {
  first_hour = marker.readings[0].hour
  hour_step = (now + hours_ahead - first_hour).ceil_div(steps * 6) * 6
  last_hour = F64(first_hour + hour_step * steps)
  highest = max(marker.latest().millimeters(), curve?.millimeters_at(last_hour) else 0.0)
  millimeter_step =
    millimeter_steps.first_where(step => F64(step * steps) >= min(highest, collapse_millimeters))
  Scales {
    first_hour,
    hour_step,
    millimeter_step: millimeter_step else panic("the last step reaches a collapse"),
  }
}

pub fn Scales.x(self, hour: F64) -> F64 {
  left + (right - left) * (hour - F64(@first_hour)) / F64(@hour_step * steps)
}

pub fn Scales.y(self, millimeters: F64) -> F64 {
  bottom - (bottom - top) * millimeters / F64(@millimeter_step * steps)
}

pub fn Scales.trace_readings(self, marker: Marker) -> Text {
  marker.readings.map(reading => @point(F64(reading.hour), reading.millimeters())).join(" ")
}

fn Scales.point(self, hour: F64, millimeters: F64) -> Text {
  "{@x(hour).to_fixed(1)},{@y(millimeters).to_fixed(1)}"
}

// The points of a curve, from its start to wherever it leaves the chart.
pub fn Scales.trace_curve(self, curve: Curve) -> Text {
  hours = F64(@first_hour + @hour_step * steps - curve.start.hour)
  var points = List<Text>()
  for segment in 0..=curve_segments {
    hour = F64(curve.start.hour) + hours * F64(segment) / F64(curve_segments)
    millimeters = curve.millimeters_at(hour)
    if @y(millimeters) < top { break }
    points.push(@point(hour, millimeters))
  }

  points.join(" ")
}
