import ./detours { Detour }
import ./drive { Drive, probe_length }
import ./helpers {
  after_advice, bolted_in_time, bolted_too_late, dig, drive_after, drive_on, drive_then, grout,
  left_in_the_fault, meters_of, ringed_in_time, up_to_the_schist, up_to_the_wet_gneiss,
}
import ./mountain { Mountain, MountainNumber }
import ./neglect { Neglect }
import ./real_walls { is_doomed }
import ./support { Plan, Remedy }

fn advice_after(orders: [Order]) -> Advice {
  advise(drive_after(orders).book) else panic("the tunnel is finished")
}

test "it begins with a probe, and then a round" {
  expect advice_after([]) == Advice { order: :probe, reason: :unprobed }
  expect advice_after([:probe]) == Advice { order: dig(4, :shotcrete), reason: :all_clear }
}

test "a reading comes before a round that would make it late" {
  rounds = List.filled(5, dig(4, :shotcrete))
  expect advice_after([Order.probe] + rounds[..2]).reason == :all_clear
  expect advice_after([Order.probe] + rounds[..3]) == read_because(:falling_due(0))
  expect advice_after([Order.probe] + rounds) == read_because(:hold(0, :overdue))
}

test "a treatment waits for a hold, and for a reading that it would make late" {
  orders = up_to_the_wet_gneiss()
  var book = copy drive_on(38, orders[..orders.size - 1]).book

  // That leaves out the last reading. The one before it ended at hour 23, and a drain and another
  // reading take six hours.
  while book.hour < 50 {
    given = advise(book) else panic("the tunnel is finished")
    match book.hour {
      0..=41 => expect given.order == :treat(:drain)
      42..=47 => expect given == read_because(:falling_due(0))
      else => expect given == read_because(:hold(0, :overdue))
    }

    book.pass_hour()
  }
}

fn round_after(orders: [Order]) -> Plan? { recommend_round(drive_after(orders).book) }

test "a round is recommended until the very hour that a reading is overdue" {
  var book = copy drive_after([:probe, dig(4, :shotcrete)]).book
  for _ in 0..24 { book.pass_hour() }
  expect advise(book) == read_because(:falling_due(0))
  expect recommend_round(book) == Plan { length: 4, support: :shotcrete }
  book.pass_hour()
  expect recommend_round(book) is none
}

test "no round is recommended from the digging of a light section until it's seen to slow" {
  orders: List<Order> = [
    :probe, dig(4, :spot_bolts), :read_markers, :read_markers, :reinforce(0, :long_bolts),
    :read_markers,
  ]
  expect round_after(orders[..1]) == Plan { length: 4, support: :shotcrete }
  expect round_after(orders[..each(2..=5)]) is none
  expect round_after(orders) == Plan { length: 4, support: :shotcrete }
}

test "the recommended round counts a treatment only once it's done" {
  probed = up_to_the_schist() + [:read_markers, :probe]
  expect advice_after(probed).order == grout
  expect round_after(probed) == Plan { length: 3, support: :girders }
  expect round_after(probed + [grout]) == Plan { length: 5, support: :shotcrete }
}

test "the recommended round is the advice's, and with no wall in doubt, a probe brings one" (
  detour: Detour,
) {
  set_time_limit(120s)
  for stage in detour.stages() {
    (book, round) = (stage.book, recommend_round(stage.book))
    if advise(book)?.order is some(:advance(plan)) { expect round == plan }
    is_in_doubt = advise(book)?.reason is some(:doubt(_, _))
    if is_on_hold(book) or is_in_doubt or book.meters_left() == 0 {
      expect round is none
    } else if round is none {
      expect stage.accepts(:probe)
      var probed = copy book
      probed.record_probe(stage.mountain.truth[book.face..book.face + probe_length(book)])
      expect recommend_round(probed) is not none
    }
  }
}

test "a light section is watched, reinforced, and holds the face until it's seen to slow" {
  orders: List<Order> = [
    :probe, dig(4, :spot_bolts), :read_markers, :read_markers, :reinforce(0, :long_bolts),
    :read_markers,
  ]
  expect advice_after(orders[..2]) == read_because(:doubt(0, :no_trend_yet))
  expect advice_after(orders[..4]) == Advice { order: orders[4], reason: :hold(0, :accelerating) }
  expect advice_after(orders[..5]) == read_because(:hold(0, :awaiting_effect))
  expect advice_after(orders).reason == :all_clear
}

test "the section that has closed the most comes first, with a remedy that's strong enough" {
  orders = up_to_the_schist()[..4]
    + [dig(3, :spot_bolts), dig(6, :spot_bolts)]
    + List.filled(8, Order.read_markers)
  expect advice_after(orders).order == :reinforce(5, :new_lining)
}

test "a wall that keeps a steady speed is read again before the next round" {
  var book = Logbook()
  book.record_probe(meters_of(20, :gneiss))
  book.record_advance(meters_of(4, :gneiss), :shotcrete)
  for hour in 1..=2 {
    book.pass_hour()
    book.record_reading(0, hour * 400)
  }

  expect advise(book) == read_because(:doubt(0, :not_settling)) and recommend_round(book) is none
}

// A tunnel that's through. Its walls have stopped, but for one, which closed by these microns.
fn through_with(section: Size, closures: [Size]) -> Logbook {
  var book = Logbook()
  for _ in 0..20 { book.record_advance(meters_of(6, :granite), :spot_bolts) }
  for step in 0..2 {
    for _ in 0..10 { book.pass_hour() }
    for other in 0..20 {
      if other != section { book.record_reading(other, 0) }
    }

    if closures.get(step) is some(microns) { book.record_reading(section, microns) }
  }

  book
}

test "any one section that isn't seen to be settling keeps the tunnel from being handed over" {
  odd: Size = each(0, 7, 19)
  expect advise(through_with(odd, [8000, 12_000])) is none
  expect advise(through_with(odd, [8000])) == read_because(:doubt(odd, :no_trend_yet))
  expect advise(through_with(odd, [100, 200])) == read_because(:doubt(odd, :not_settling))
  expect advise(through_with(odd, [80_000, 120_000]))
    == Advice { order: :reinforce(odd, :new_lining), reason: :doubt(odd, :slowing_too_late) }
  expect advise(through_with(odd, [100, 201]))?.reason == :hold(odd, :accelerating)
}

// Whether the tunnel still stands after the next twenty pieces of advice.
fn survives_advice(played: Drive) -> Bool { after_advice(played, :times(20)).caved_in is none }

fn is_handed_over(played: Drive) -> Bool { played.caved_in is none and advise(played.book) is none }

// Spot bolts in gneiss, which have only been watched for this many hours.
fn neglected(hours: Int) -> List<Order> {
  [dig(4, :spot_bolts)] + List.filled(hours / 2, Order.read_markers)
}

test "a wall that's moving too fast for bolts to stop it gets a stronger remedy" {
  expect survives_advice(drive_after(neglected(64)))
}

test "a wall that's slowing too late to be safe gets another remedy" {
  bolted = neglected(64) + [:reinforce(0, :long_bolts), :read_markers, :read_markers]
  expect survives_advice(drive_after(bolted))
}

test "a wall that was bolted too late gets a new lining, which one more reading would waste" {
  played = drive_after(bolted_too_late())
  lining = Order.reinforce(0, :new_lining)
  expect played.book.hour == 85 and advise(played.book)?.order == lining
  expect is_handed_over(after_advice(played, :to_the_end))
  expect drive_then(played, [:read_markers, lining] + List.filled(30, Order.read_markers)).caved_in
    == 0
}

test "a wall that can't wait for its third reading gets a new lining at once" {
  played = drive_on(5, left_in_the_fault())
  expect played.book.hour == 70 and not is_on_hold(played.book)
  expect advise(played.book)?.order == :reinforce(3, :new_lining)
  expect recommend_round(played.book) is none
  ended = after_advice(played, :to_the_end)
  expect is_handed_over(ended)
  expect ended.book.markers[3].latest().millimeters().to_fixed(1) == "137.8"
}

test "schist that's long overdue is read, and isn't relined just in case it has squeezed" {
  var book = Logbook()
  book.record_advance(meters_of(3, :schist), :girders)
  for hour in 1..=100 {
    book.pass_hour()
    if hour > 24 { expect advise(book) == read_because(:hold(0, :overdue)) }
  }
}

test "a wall that's safely reinforced gets no other remedy" {
  (played, section, hour, final) = each<(Drive, Size, Int, Text)>(
    (drive_on(8, bolted_in_time()), 2, 46, "37.5"),
    (drive_on(5, ringed_in_time()), 3, 79, "121.1"),
  )
  ended = after_advice(played, :to_the_end)
  expect played.book.hour == hour and is_handed_over(ended)
  expect ended.book.reinforcements_of(section) == played.book.reinforcements_of(section)
  expect ended.book.markers[section].latest().millimeters().to_fixed(1) == final
}

test "however long one section is left, the advice saves it if a new lining would" (
  number: MountainNumber,
  meter: u8,
  round: Plan,
  her_remedy: Remedy?,
) {
  set_time_limit(120s)
  var played = after_advice(Drive(Mountain(number)), :to_meter(meter % 60))
  section = played.book.sections.size
  twice = List.filled(2, Order.read_markers)
  rescue = [Order.reinforce(section, :new_lining)] + List.filled(30, Order.read_markers)
  played.carry_out(:advance(round))
  for _ in 0..25 {
    played = drive_then(played, twice)
    left = drive_then(
      played,
      her_remedy.map(remedy => [Order.reinforce(section, remedy)] + twice) else [],
    )
    if trend_of(left.book, section) == :settled { break }
    if drive_then(left, rescue).caved_in is none { expect survives_advice(left) }
  }
}

fn advice_saves(played: Drive, section: Size) -> Bool {
  not is_doomed(played, section) or not is_doomed(after_advice(played, :times(20)), section)
}

test "however seldom a lone section was read, the advice saves it at any hour that a remedy would" (
  neglect: Neglect,
) {
  set_time_limit(120s)
  for stage in neglect.stages() {
    if Remedy.all.any(remedy => not is_doomed(drive_then(stage, [:reinforce(0, remedy)]), 0)) {
      expect advice_saves(stage, 0)
    }
  }
}
