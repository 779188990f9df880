import ./advice { advise, recommend_round }
import ./condition { Condition, find_worst }
import ./detours { Detour }
import ./ground { Ground, Rock }
import ./helpers {
  advised_orders, after_advice, dig, drain, grout, drive_after, drive_then, meters, meters_of,
  up_to_the_schist,
}
import ./marker { Reading }
import ./mountain { MountainNumber }
import ./planning
import ./support { Support }

test "a probe costs five hours and shows twenty meters, and a second one is refused" {
  book = drive_after([:probe, :probe]).book
  expect book.hour == 5 and book.face == 0
  expect book.seen == meters_of(19, :gneiss) + meters_of(1, :schist)
}

test "a marker is set as its round ends, and walls move between readings" {
  book = drive_after([dig(4, :shotcrete), :read_markers, :probe]).book

  // The first hour moves 400 microns, and the second 94.4% of that.
  expect book.markers[0].readings
    == [Reading { hour: 8, microns: 0 }, Reading { hour: 10, microns: 777 }]
}

// How far a wall in dry gneiss closes, behind each of these strengths for so many hours.
fn closure_behind(spells: [(Int, Int)]) -> Size {
  var wall = Wall(:gneiss, 20)
  for (strength, hours) in spells {
    for _ in 0..hours { wall.pass_hour(strength) }
  }

  wall.microns
}

test "each marker reads its own wall, which has moved behind its own support since it was dug" {
  orders = [
    dig(4, :shotcrete), dig(4, :spot_bolts), dig(2, :spot_bolts), :reinforce(1, :closed_ring),
    :probe, :read_markers,
  ]

  // These jobs end at hours 8, 14, 19, 29, 34 and 36.
  expect drive_after(orders).book.markers.map(marker => marker.latest()) == [
    Reading { hour: 36, microns: closure_behind([(24, 28)]) },
    Reading { hour: 36, microns: closure_behind([(14, 5), (34, 17)]) },
    Reading { hour: 36, microns: closure_behind([(14, 17)]) },
  ]
}

test "a remedy can be used once on a section, and only on one that's there" {
  bolt = Order.reinforce(0, :long_bolts)
  book = drive_after([bolt, dig(4, :shotcrete), bolt, bolt]).book
  expect book.reinforcements.size == 1 and book.hour == 12
}

test "a neglected section caves in, the round in hand is lost, and nothing more can be done" {
  orders = up_to_the_schist() + [dig(6, :spot_bolts)] + List.filled(3, dig(6, :arches))
  ended = drive_after(orders)
  expect ended.caved_in == 5 and ended.book.face == 37
  expect drive_after(orders + [:read_markers, :reinforce(5, :new_lining)]) == ended
}

test "whatever is ordered, the logbook has the true ground and the class that was chosen" (
  number: MountainNumber,
  orders: List<Order>,
) {
  var played = Drive(Mountain(number))
  var chosen = List<Support>()
  for order in orders {
    played.carry_out(order)
    if order is :advance(plan) { chosen.grow_by(played.book.face - chosen.size, plan.support) }
  }

  book = played.book
  expect book.seen == played.mountain.truth[..book.seen.size]
  expect book.sections.flat_map(section => List.filled(section.length, section.support)) == chosen
}

test "a remedy that a cave-in interrupts stays listed, after the earlier ones" {
  neglect = [dig(6, :spot_bolts), :reinforce(0, :long_bolts)] + List.filled(2, dig(6, :arches))
  ended = drive_after(up_to_the_schist() + neglect + [:reinforce(1, :new_lining)])
  expect ended.caved_in == 5
  expect ended.book.reinforcements == [
    Reinforcement { section: 0, remedy: :long_bolts, hour: 46 },
    Reinforcement { section: 1, remedy: :new_lining, hour: 94 },
  ]
}

// Other tests use this to reach every hour, and not just those at which an order ends.
pub fn idle_hour(edit played: Drive) { played.pass_hours(1) }

// Whether a section's real wall has caved in, or will if it gets no more support.
pub fn is_doomed(played: Drive, section: Size) -> Bool {
  var wall = copy played.walls[section]
  strength = played.book.strength(section)
  for _ in 0..500 {
    if wall.microns >= 150_000 { return true }
    wall.pass_hour(strength)
  }

  false
}

// The sections whose walls are really gathering speed, whatever their markers show.
fn speeding_up(played: Drive) -> List<Size> {
  played.book.section_indexes().filter(section => {
    var wall = copy played.walls[section]
    start = wall.microns
    wall.pass_hour(played.book.strength(section))
    middle = wall.microns
    wall.pass_hour(played.book.strength(section))
    wall.microns - middle > middle - start
  })
}

test "no wall is speeding up when the advice advances through the squeezing schist" {
  var played = drive_after([])
  for order in advised_orders(:to_meter(40)) {
    if order is :advance(_) { expect speeding_up(played) == [] }
    played.carry_out(order)
  }
}

test "whatever she has done, no wall is speeding up when the advice is to advance or finish" (
  detour: Detour,
) {
  set_time_limit(120s)
  for stage in detour.stages() {
    if advise(stage.book)?.order is none | some(:advance(_)) { expect speeding_up(stage) == [] }
  }
}

test "whatever she has done, no wall is speeding up when the planner recommends a round" (
  detour: Detour,
) {
  set_time_limit(120s)
  for stage in detour.stages() {
    if recommend_round(stage.book) is not none { expect speeding_up(stage) == [] }
  }
}

// On these mountains the squeezing schist ends at 107 m, and on none does it end any later.
test "a dash for the portal can't get a squeezing wall handed over before it shows" {
  set_time_limit(120s)
  start = after_advice(Drive(Mountain(each(2450, 2685, 3084))), :to_meter(106))
  quickest = support.lightest_for(Condition { ground: start.mountain.truth[119] }.load(6))
  remedies =
    Remedy.all.map(remedy => List.filled(1, Order.reinforce(start.book.sections.size, remedy)))
  for length in 2..=6 {
    for class in Support.all {
      for remedy in remedies + [List<Order>()] {
        dash = [dig(6, quickest), dig(8 - length, quickest)]
        played = after_advice(drive_then(start, [dig(length, class)] + remedy + dash), :to_the_end)
        if played.caved_in is none { expect played.book.face == 120 and speeding_up(played) == [] }
      }
    }
  }
}

// A slow model of the ground, written from the rules' own words and numbers.
data Model {
  truth: List<Ground>,
  face: Size = 0,
  probed_to: Size = 0,
  drained: Set<Size> = Set(),
  grouted: Set<Size> = Set(),
}

table load_and_longest_round(rock: Rock) -> (Int, Int) {
  :granite => (10, 6)
  :gneiss  => (20, 4)
  :schist  => (30, 3)
  :fault   => (40, 2)
}

fn Model.is_wet(self, meter: Size) -> Bool { @truth[meter].is_wet and not @drained.has(meter) }

fn Model.offer(self, kind: Treatment) -> List<Size> {
  meters(0, @probed_to).filter(
    meter => meter >= @face and match kind {
      :drain => meter < @face + 12 and @is_wet(meter)
      :grout => meter < @face + 8 and not @is_wet(meter) and not @grouted.has(meter)
    }
  )
}

fn Model.load(self, meter: Size, length: Int) -> Int {
  var (load, longest) = load_and_longest_round(@truth[meter].rock)
  if @is_wet(meter) { load += 6 }
  if @grouted.has(meter) { (load, longest) = (load - 10, min(longest + 2, 6)) }
  if length > longest { load + 3 * (length - longest) } else { load }
}

fn Model.next_wall(self, length: Size, mountain: Mountain) -> Wall {
  ranked = meters(@face, @face + length)
    .sorted_by(meter => (-@load(meter, length), -Int(@truth[meter].rock), meter))
  worst = ranked[0]
  Wall(@truth[worst].rock, @load(worst, length), is_squeezing: mountain.squeezing.has(worst))
}

// What's done at one face. The shifts are repeated until the tunnel is through.
data Shift { should_probe: Bool, treatments: List<Treatment>, round: Plan }

test "whatever is ordered, the meters that are treated and the walls are those of the model" (
  number: MountainNumber,
  shifts: List<Shift>,
) {
  set_time_limit(120s)
  var played = Drive(Mountain(number))
  var model = Model { truth: played.mountain.truth }
  while not shifts.is_empty() and model.face < 120 {
    shift = shifts[played.book.sections.size % shifts.size]
    if shift.should_probe {
      played.carry_out(:probe)
      model.probed_to = min(model.face + 20, 120)
    }

    for kind in shift.treatments {
      (offer, before) = (model.offer(kind), played.book)
      expect before.treatable(kind) == offer
      played.carry_out(:treat(kind))
      finished_hour = before.hour + if kind == :drain { 4 } else { 8 }
      added = played.book.treatments[before.treatments.size..]
      expect if offer.is_empty() {
        added.is_empty()
      } else {
        added == [TreatedGround { kind, meters: offer, finished_hour }]
      }

      edit treated = if kind == :drain { model.drained } else { model.grouted }
      for meter in offer { treated.add(meter) }
    }

    length = min(shift.round.length, 120 - model.face)
    played.carry_out(dig(length, shift.round.support))
    expect played.walls.last() == model.next_wall(length, played.mountain)

    // This keeps the round standing, whatever its class.
    played.carry_out(:reinforce(played.walls.size - 1, :new_lining))
    model.face += length
  }
}

// Digs to the portal in the longest rounds that can be held, and then follows the advice.
fn dash_and_hand_over(take played: Drive) -> Drive {
  while played.caved_in is none and played.book.face < 120 {
    ahead = planning.conditions_ahead(played.book, played.mountain.truth)
    length = min(6, ahead.size)
    load = ahead[find_worst(ahead[..length], length)].load(length)
    played.carry_out(dig(length, support.lightest_for(load)))
  }

  after_advice(played, :to_the_end)
}

// Grout lets a lighter class into the last of the schist, and shortens the dash that follows.
test "nor can a dash through treated ground get a squeezing wall handed over" {
  set_time_limit(120s)
  untreated = after_advice(Drive(Mountain(each(2450, 2685, 3084))), :to_meter(106))
  start = drive_then(untreated, [:probe, drain, grout])
  bolts = Order.reinforce(start.book.sections.size, :long_bolts)
  for length in 1..=6 {
    for class in Support.all {
      for then in [List<Order>(), [bolts], [Order.read_markers]] {
        played = dash_and_hand_over(drive_then(start, [dig(length, class)] + then))
        if played.caved_in is none { expect played.book.face == 120 and speeding_up(played) == [] }
      }
    }
  }
}
