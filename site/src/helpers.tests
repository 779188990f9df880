import json
import ./advice { advise }
import ./drive { Drive, Order }
import ./ground { Ground, Rock, RoundLength }
import ./history { Saved }
import ./marker { Marker, Reading }
import ./mountain { Mountain, MountainNumber }
import ./support { Plan, Support }

// A marker that was set at hour 0, with these later readings, each an hour and its microns.
pub fn marker_with(readings: [(Size, Size)]) -> Marker {
  var made = Marker(0)
  for (hour, microns) in readings { made.record(Reading { hour, microns }) }
  made
}

pub fn meters_of(count: Size, rock: Rock, is_wet: Bool = false) -> List<Ground> {
  List.filled(count, Ground { rock, is_wet })
}

pub fn meters(from: Size, to: Size) -> List<Size> {
  List.filled_by(to - from, offset => from + offset)
}

pub const drain: Order = :treat(:drain)
pub const grout: Order = :treat(:grout)

pub fn dig(length: RoundLength, support: Support) -> Order { :advance(Plan { length, support }) }

// Mountain 1 has gneiss to 19 m, squeezing schist to 39 m, and then wet granite.
pub fn drive_after(orders: [Order]) -> Drive { drive_on(1, orders) }

pub fn drive_on(mountain: MountainNumber, orders: [Order]) -> Drive {
  drive_then(Drive(Mountain(mountain)), orders)
}

pub fn drive_then(take played: Drive, orders: [Order]) -> Drive {
  for order in orders { played.carry_out(order) }
  played
}

// The drive after each of these orders.
pub fn stages_through(take played: Drive, orders: [Order]) -> List<Drive> {
  var stages = List<Drive>()
  for order in orders {
    played.carry_out(order)
    stages.push(played)
  }

  stages
}

// How far to follow the advice. `times` counts orders, and stops sooner if the drive ends.
// `to_meter` cuts the last round short, so that the face stops at just that meter.
pub type HowFar = times(Size) | to_meter(Int) | to_the_end

// Follows the advice, and returns the orders that it gave.
fn follow_advice(edit played: Drive, how_far: HowFar) -> List<Order> {
  var orders = List<Order>()
  while played.caved_in is none {
    if how_far is :times(count) and orders.size == count { break }
    if how_far is :to_meter(meter) and played.book.face >= meter { break }
    var order = advise(played.book)?.order else break
    if how_far is :to_meter(meter) and edit order is :advance(plan) {
      plan.length = min(plan.length, meter - played.book.face)
    }

    played.carry_out(order)
    orders.push(order)
  }

  if how_far is :to_meter(meter) and played.book.face < meter {
    panic("the drive ended short of {meter} m")
  }

  orders
}

pub fn after_advice(take played: Drive, how_far: HowFar) -> Drive {
  _ = follow_advice(edit played, how_far)
  played
}

// The drive after each piece of advice.
pub fn advised_stages(played: Drive, how_far: HowFar) -> List<Drive> {
  var ahead = copy played
  stages_through(played, follow_advice(edit ahead, how_far))
}

// The orders that the advice gives, from the start of a drive.
pub fn advised_orders(how_far: HowFar, mountain: MountainNumber = 1) -> List<Order> {
  var played = drive_on(mountain, [])
  follow_advice(edit played, how_far)
}

// Five sound rounds through the first gneiss, which take 39 hours.
pub fn up_to_the_schist() -> List<Order> {
  List.filled(4, dig(4, :shotcrete)) + [dig(3, :shotcrete)]
}

// What the page saved for following all the advice on mountain 1, before there were treatments.
pub const untreated_save: Str = embed "../test-support/untreated_drive.json"

// That drive's orders, until the face has reached this meter.
pub fn untreated_to_meter(meter: Int) -> List<Order> {
  saved = json.try_decode<Saved>(untreated_save) else panic("an old save can't be read")
  var played = drive_after([]), orders = List<Order>()
  for order in saved.orders {
    if played.book.face >= meter { break }
    played.carry_out(order)
    orders.push(order)
  }

  orders
}

// Mountain 3 has gneiss to 17 m, a wet fault to 23 m, and then schist. These orders take 29 hours,
// and leave the face at 12 m and the probe at 20 m.
pub fn toward_the_wet_fault() -> List<Order> { [Order.probe] + List.filled(3, dig(4, :shotcrete)) }

// On mountain 38, these take 35 hours, and leave the face at 20 m with wet gneiss probed ahead.
pub fn up_to_the_wet_gneiss() -> List<Order> {
  List.filled(3, dig(6, :spot_bolts)) + [:read_markers, dig(2, :spot_bolts), :probe, :read_markers]
}

// On mountain 34, these take 40 hours, and leave the face at 21 m with drained schist ahead.
pub fn up_to_the_drained_schist() -> List<Order> {
  List.filled(3, dig(6, :spot_bolts))
    + [:read_markers, dig(3, :spot_bolts), :probe, drain, :read_markers]
}

// On mountain 5, these leave S4 running away in a wet fault at hour 70, read once and never late.
pub fn left_in_the_fault() -> List<Order> {
  arches = dig(2, :arches)
  advised_orders(:times(5), mountain: 5)
    + [dig(2, :spot_bolts), :probe, arches, :read_markers, arches, arches]
}

// On mountain 8, these leave S3 safely bolted at hour 46.
pub fn bolted_in_time() -> List<Order> {
  advised_orders(:times(4), mountain: 8)
    + [dig(1, :girders), :read_markers, :probe, :read_markers]
    + [:reinforce(2, :long_bolts), :read_markers, :read_markers]
}

// On mountain 5, these leave S4 safe behind a closed ring at hour 79.
pub fn ringed_in_time() -> List<Order> {
  advised_orders(:times(5), mountain: 5)
    + [dig(1, :girders), :probe, grout, :read_markers, drain, dig(2, :arches), :read_markers]
    + [:reinforce(3, :closed_ring), :read_markers, :read_markers]
}

// On mountain 1, these leave S1 slowing at hour 85, but too late to stop short of a cave-in.
pub fn bolted_too_late() -> List<Order> {
  [Order.probe, dig(4, :spot_bolts)]
    + List.filled(33, Order.read_markers)
    + [:reinforce(0, :long_bolts), :read_markers, :read_markers]
}
