import ./advice { advise }
import ./helpers { marker_with, meters_of }
import ./neglect { Neglect }
import ./real_walls { is_doomed }

fn curve_for(readings: [(Size, Size)]) -> Curve {
  fit(marker_with(readings).readings) else panic("there are too few readings")
}

test "a wall that moves 8, 4 and 2 mm in equal times is heading for 16 mm" {
  curve = curve_for([(10, 8000), (20, 12_000), (30, 14_000)])
  expect curve.growth == -0.069
  expect curve.final_millimeters()?.to_fixed(1) == "16.0"
}

test "a wall that moves 1, 2 and 4 mm will move 8 more, and never levels off" {
  curve = curve_for([(21, 1000), (42, 3000), (63, 7000)])
  expect curve.millimeters_at(84.0).to_fixed(1) == "15.0"
  expect curve.final_millimeters() is none
}

test "the fit starts again where the wall turned" {
  curve = curve_for([(10, 1000), (20, 3000), (30, 11_000), (40, 15_000), (50, 17_000)])
  expect curve.start.hour == 20
  expect curve.final_millimeters()?.to_fixed(1) == "19.0"
}

// The trend of a section that was dug at hour 0, and has these later readings.
fn trend_for(readings: [(Size, Size)]) -> Trend {
  var book = Logbook()
  book.record_advance(meters_of(4, :gneiss), :shotcrete)
  for (hour, microns) in readings {
    while book.hour < hour { book.pass_hour() }
    book.record_reading(0, microns)
  }

  trend_of(book, 0)
}

test "each trend" {
  expect trend_for([(10, 8000)]) == :too_early
  expect trend_for([(10, 8000), (20, 16_001)]) == :accelerating
  expect trend_for([(10, 100), (20, 200)]) == :not_settling
  expect trend_for([(10, 8000), (20, 12_000)]) == :settling
  expect trend_for([(10, 8000), (60, 15_750)]) == :settled
  expect trend_for([(10, 0), (20, 0)]) == :settled
}

test "a wall that would cave in before it leveled off isn't settling" {
  expect trend_for([(10, 80_000), (20, 120_000)]) == :not_settling
}

test "a wall that will stop is neither said to be caving in, nor given a remedy" (
  neglect: Neglect,
) {
  set_time_limit(120s)
  for stage in neglect.stages() {
    (book, marker) = (stage.book, stage.book.markers[0])
    is_unread = book.reinforcements.any(added => added.hour >= marker.latest().hour)
    if is_doomed(stage, 0) or (neglect.ground.may_squeeze() and is_unread) { continue }
    if shown_curve(book, 0)?.final_millimeters() is some(final) { expect final < 150.0 }
    expect advise(book)?.order is not some(:reinforce(0, _))
  }
}

test "a wall that will cave in isn't said to be settling, unless a squeeze has yet to turn it" (
  neglect: Neglect,
) {
  set_time_limit(120s)
  for stage in neglect.stages() {
    will_turn = stage.mountain.squeezing.has(0) and stage.book.shortfall(0) + 8 > 0
    if is_doomed(stage, 0) and not will_turn {
      expect trend_of(stage.book, 0) is not (:settling | :settled)
    }
  }
}
