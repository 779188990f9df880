import ./helpers { dig, drive_after, meters_of, up_to_the_schist }
import ./mountain { MountainNumber }
import ./support { Support }

// Only this file can see inside a Drive, so the other tests reach its walls and its clock by these.
pub fn real_wall(played: Drive, section: Size) -> Wall { played.walls[section] }

pub fn idle_hour(edit played: Drive) { played.pass_hours(1) }

test "a probe costs five hours and shows twenty meters, and a second one is refused" {
  book = drive_after([:probe, :probe]).book
  expect book.hour == 5 and book.face == 0
  expect book.seen == meters_of(19, :gneiss) + meters_of(1, :schist)
}

test "a marker is set as its round ends, and walls move between readings" {
  book = drive_after([dig(4, :shotcrete), :read_markers, :probe]).book

  // The first hour moves 400 microns, and the second 94.4% of that.
  expect book.markers[0].readings
    == [Reading { hour: 8, microns: 0 }, Reading { hour: 10, microns: 777 }]
}

// How far a wall in dry gneiss closes, behind each of these strengths for so many hours.
fn closure_behind(spells: [(Int, Int)]) -> Size {
  var wall = Wall(:gneiss, 20)
  for (strength, hours) in spells {
    for _ in 0..hours { wall.pass_hour(strength) }
  }

  wall.microns
}

test "each marker reads its own wall, which has moved behind its own support since it was dug" {
  orders = [
    dig(4, :shotcrete), dig(4, :spot_bolts), dig(2, :spot_bolts), :reinforce(1, :closed_ring),
    :probe, :read_markers,
  ]

  // These jobs end at hours 8, 14, 19, 29, 34 and 36.
  expect drive_after(orders).book.markers.map(marker => marker.latest()) == [
    Reading { hour: 36, microns: closure_behind([(24, 28)]) },
    Reading { hour: 36, microns: closure_behind([(14, 5), (34, 17)]) },
    Reading { hour: 36, microns: closure_behind([(14, 17)]) },
  ]
}

test "a remedy can be used once on a section, and only on one that's there" {
  bolt = Order.reinforce(0, :long_bolts)
  book = drive_after([bolt, dig(4, :shotcrete), bolt, bolt]).book
  expect book.reinforcements.size == 1 and book.hour == 12
}

test "a neglected section caves in, the round in hand is lost, and nothing more can be done" {
  orders = up_to_the_schist() + [dig(6, :spot_bolts)] + List.filled(3, dig(6, :arches))
  ended = drive_after(orders)
  expect ended.caved_in == 5 and ended.book.face == 37
  expect drive_after(orders + [:read_markers, :reinforce(5, :new_lining)]) == ended
}

test "whatever is ordered, the logbook has the true ground and the class that was chosen" (
  number: MountainNumber,
  orders: List<Order>,
) {
  var played = Drive(Mountain(number))
  var chosen = List<Support>()
  for order in orders {
    played.carry_out(order)
    if order is :advance(plan) { chosen.grow_by(played.book.face - chosen.size, plan.support) }
  }

  book = played.book
  expect book.seen == played.mountain.truth[..book.seen.size]
  expect book.sections.flat_map(dug => List.filled(dug.length, dug.support)) == chosen
}

test "a remedy that a cave-in interrupts stays listed, after the earlier ones" {
  neglect = [dig(6, :spot_bolts), :reinforce(0, :long_bolts)] + List.filled(2, dig(6, :arches))
  ended = drive_after(up_to_the_schist() + neglect + [:reinforce(1, :new_lining)])
  expect ended.caved_in == 5
  expect ended.book.reinforcements == [
    Reinforcement { section: 0, remedy: :long_bolts, hour: 46 },
    Reinforcement { section: 1, remedy: :new_lining, hour: 94 },
  ]
}
