// Neither the advice nor the planner goes on past a wall that's really speeding up, seen or not.
import ./advice { advise, recommend_round }
import ./condition { Condition, find_worst }
import ./detours { Detour }
import ./drive { Drive, Order }
import ./helpers { advised_orders, after_advice, dig, drain, drive_after, drive_then, grout }
import ./mountain { Mountain }
import ./planning
import ./real_walls { speeding_up }
import ./support { Remedy, Support }

test "no wall is speeding up when the advice advances through the squeezing schist" {
  var played = drive_after([])
  for order in advised_orders(:to_meter(40)) {
    if order is :advance(_) { expect speeding_up(played) == [] }
    played.carry_out(order)
  }
}

test "whatever she has done, no wall is speeding up when the advice is to advance or finish" (
  detour: Detour,
) {
  set_time_limit(120s)
  for stage in detour.stages() {
    if advise(stage.book)?.order is none | some(:advance(_)) { expect speeding_up(stage) == [] }
  }
}

test "whatever she has done, no wall is speeding up when the planner recommends a round" (
  detour: Detour,
) {
  set_time_limit(120s)
  for stage in detour.stages() {
    if recommend_round(stage.book) is not none { expect speeding_up(stage) == [] }
  }
}

// On these mountains the squeezing schist ends at 107 m, and on none does it end any later.
test "a dash for the portal can't get a squeezing wall handed over before it shows" {
  set_time_limit(120s)
  start = after_advice(Drive(Mountain(each(2450, 2685, 3084))), :to_meter(106))
  quickest = support.lightest_for(Condition { ground: start.mountain.truth[119] }.load(6))
  remedies =
    Remedy.all.map(remedy => List.filled(1, Order.reinforce(start.book.sections.size, remedy)))
  for length in 2..=6 {
    for class in Support.all {
      for remedy in remedies + [List<Order>()] {
        dash = [dig(6, quickest), dig(8 - length, quickest)]
        played = after_advice(drive_then(start, [dig(length, class)] + remedy + dash), :to_the_end)
        if played.caved_in is none { expect played.book.face == 120 and speeding_up(played) == [] }
      }
    }
  }
}

// Digs to the portal in the longest rounds that can be held, and then follows the advice.
fn dash_and_hand_over(take played: Drive) -> Drive {
  while played.caved_in is none and played.book.face < 120 {
    ahead = planning.conditions_ahead(played.book, played.mountain.truth)
    length = min(6, ahead.size)
    load = ahead[find_worst(ahead[..length], length)].load(length)
    played.carry_out(dig(length, support.lightest_for(load)))
  }

  after_advice(played, :to_the_end)
}

// Grout lets a lighter class into the last of the schist, and shortens the dash that follows.
test "nor can a dash through treated ground get a squeezing wall handed over" {
  set_time_limit(120s)
  untreated = after_advice(Drive(Mountain(each(2450, 2685, 3084))), :to_meter(106))
  start = drive_then(untreated, [:probe, drain, grout])
  bolts = Order.reinforce(start.book.sections.size, :long_bolts)
  for length in 1..=6 {
    for class in Support.all {
      for then in [List<Order>(), [bolts], [Order.read_markers]] {
        played = dash_and_hand_over(drive_then(start, [dig(length, class)] + then))
        if played.caved_in is none { expect played.book.face == 120 and speeding_up(played) == [] }
      }
    }
  }
}
