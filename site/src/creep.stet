// Fits a creep curve to a marker's readings, to see whether the wall is settling and where.
//
// A wall has three forecasts, and each has its own job:
// - `shown_curve` is drawn on the chart. It gives the trend, and finds a wall slowing too late.
// - `final_if_reinforced` goes on from the fit, and chooses which remedy a wall in trouble gets.
// - prognosis.stet needs no fit. It says whether a wall can wait for a reading, and keeps a curve
//   from being shown if it points to a cave-in that won't come.
import ./logbook { Logbook }
import ./marker { Reading, collapse_microns, speeds_up }
import ./prognosis { fate_of }
import ./wall { coasting_distance }

pub const collapse_millimeters = F64(collapse_microns) / 1000.0

const most_readings_fitted = 6

// The rates of growth that a fit tries, from -14.9% to 5.9% an hour. None of them is zero.
const growths: List<F64> = List.filled_by(105, step => F64(step * 2 - 149) / 1000.0)

// A speed that fades more slowly than this is too nearly steady to say where it ends.
const slowest_fade = -0.005

// A wall has settled when the fit leaves it less than this many millimeters to go.
const settled_within = 0.5

// Creep whose speed changes by the same fraction each hour. `speed` is in millimeters an hour at
// the start, and `growth` is negative for a wall that's slowing down.
pub data Curve { start: Reading, speed: F64, growth: F64 }

pub fn Curve.millimeters_at(self, hour: F64) -> F64 {
  @start.millimeters() + @speed * shape(@growth, hour - F64(@start.hour))
}

// Where the curve levels off, if it does.
pub fn Curve.final_millimeters(self) -> F64? {
  if @growth <= slowest_fade { @start.millimeters() - @speed / @growth } else { none }
}

// Where it levels off, if that's short of a cave-in.
fn Curve.safe_final_millimeters(self) -> F64? {
  final = try @final_millimeters()

  // Put this way round, a fit that isn't a number can't pass for a safe one.
  if final < collapse_millimeters { final } else { none }
}

// How far a wall moves in this many hours, if its speed starts at 1.
fn shape(growth: F64, hours: F64) -> F64 { (growth * hours).expm1() / growth }

// A fit lags behind a remedy, so one that points to a cave-in is left out if the wall is known to
// stop. An alarm keeps its curve.
pub fn shown_curve(book: Logbook, section: Size) -> Curve? {
  curve = try fit_section(book, section)
  if curve.safe_final_millimeters() is not none or book.markers[section].is_accelerating() {
    return curve
  }

  if fate_of(book, section) == :stops { none } else { curve }
}

// Where a wall would stop, in millimeters, if it were left with this much strength to spare from
// now on. It coasts on from the fit's present speed, even if that fit isn't shown.
pub fn final_if_reinforced(book: Logbook, section: Size, spare_strength: Size) -> F64 {
  curve = fit_section(book, section) else panic("trouble takes three readings to show")
  closed = curve.millimeters_at(F64(book.hour))
  speed = curve.millimeters_at(F64(book.hour + 1)) - closed
  closed + coasting_distance(speed, spare_strength)
}

// A remedy changes how fast a wall slows, so the fit drops the earlier readings as soon as it can.
fn fit_section(book: Logbook, section: Size) -> Curve? {
  fit(book.readings_since_remedy(section)) else fit(book.markers[section].readings)
}

// The least-squares curve through the latest readings. It takes three of them.
fn fit(readings: [Reading]) -> Curve? {
  if readings.size < 3 { return none }
  phase = latest_phase(readings)
  growths.map(growth => fit_speed(phase, growth)).min_by(curve => squared_error(curve, phase))
}

// One curve can't both speed up and slow down, so the fit goes back only to the last turn.
fn latest_phase(readings: [Reading]) -> [Reading] {
  var first = readings.size - 3
  is_speeding_up = speeds_up_at(readings, first)
  while first > max(0, readings.size - most_readings_fitted)
      and speeds_up_at(readings, first - 1) == is_speeding_up {
    first -= 1
  }

  readings[first..]
}

fn speeds_up_at(readings: [Reading], first: Int) -> Bool {
  speeds_up(readings[first], readings[first + 1], readings[first + 2])
}

// Once the growth is chosen, the best speed has a closed form.
fn fit_speed(readings: [Reading], growth: F64) -> Curve {
  start = readings[0]
  var products = 0.0, squares = 0.0
  for reading in readings[1..] {
    expected = shape(growth, F64(reading.hour - start.hour))
    products += expected * (reading.millimeters() - start.millimeters())
    squares += expected * expected
  }

  Curve { start, speed: products / squares, growth }
}

fn squared_error(curve: Curve, readings: [Reading]) -> F64 {
  readings.sum(reading => (curve.millimeters_at(F64(reading.hour)) - reading.millimeters()).powi(2))
}

pub table Trend | label: Str {
  accelerating  | "Accelerating"
  not_settling  | "Not settling"
  too_early     | "Too early"
  settling      | "Settling"
  settled       | "Settled"
}

pub fn trend_of(book: Logbook, section: Size) -> Trend {
  spec watched = book.markers[section]

  // A fit can't smooth an alarm away.
  claim (result == :accelerating) == watched.is_accelerating()
  claim (result == :too_early) == (watched.readings.size < 3)

  // A wall is settling when it isn't speeding up, and its curve levels off short of a cave-in.
  claim (result is :settling | :settled)
    == (not watched.is_accelerating() and levels_off_safely(book, section))

  marker = book.markers[section]
  if marker.is_accelerating() { return :accelerating }
  if marker.readings.size < 3 { return :too_early }
  curve = shown_curve(book, section) else return :not_settling
  final = curve.safe_final_millimeters() else return :not_settling
  if final - marker.latest().millimeters() < settled_within { :settled } else { :settling }
}

spec fn levels_off_safely(book: Logbook, section: Size) -> Bool {
  shown_curve(book, section) is some(curve)
    and curve.growth < 0.0
    and curve.final_millimeters() is some(final)
    and final < 150.0
}
