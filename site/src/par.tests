import codec
import json
import sha256
import ./helpers { advised_orders, after_advice }
import ./support { Plan }

test "the advice gets through any mountain without a cave-in or a late reading" (
  number: MountainNumber,
) {
  set_time_limit(120s)
  var played = Drive(Mountain(number))
  follow_advice(edit played)
  expect played.caved_in is none and played.book.face == 120
  for marker in played.book.markers {
    expect every i in 1..marker.readings.size {
      marker.readings[i].hour - marker.readings[i - 1].hour <= 24
    }
  }
}

test "the advice recovers from any one round, however rash" (
  number: MountainNumber,
  mistake: Plan,
  after: u8,
) {
  set_time_limit(120s)
  var played = after_advice(Drive(Mountain(number)), :times(after % 80))
  played.carry_out(:advance(mistake))
  follow_advice(edit played)
  expect played.caved_in is none and played.book.face == 120

  // Nothing was quietly failing when the tunnel was handed over.
  for _ in 0..24 { played.carry_out(:read_markers) }
  expect played.caved_in is none and not advice.is_on_hold(played.book)
}

test "par is what it always has been, over the first 300 mountains" {
  set_time_limit(300s)
  expect List.filled_by(300, index => par_hours(index + 1)).sum() == 125_321
}

// Par alone would miss two orders that changed places.
test "the advice gives the orders that it always has, on the first 300 mountains" {
  set_time_limit(300s)
  orders = List.filled_by(300, index => advised_orders(:to_the_end, mountain: index + 1))
  expect codec.hex(sha256.sha256(json.encode(orders)))
    == "8f1f6e26d10fda8ca67bd4cfbc202a62608accf946855c72024d8d19d481ac03"
}
