import ./advice { advise, recommend_round }
import ./detours { Detour }
import ./drive { Drive, Order }
import ./mountain { Mountain, MountainNumber }
import ./ground { Ground }
import ./helpers {
  dig, drive_after, drive_on, drive_then, meters, up_to_the_drained_schist, up_to_the_schist,
}

fn explanation_after(orders: [Order]) -> Text? {
  book = drive_after(orders).book
  explain(try advise(book), book)
}

test "it says whether a new section is watched for its support or for its rock" {
  expect explanation_after([dig(4, :spot_bolts)])?.starts_with("S1 has less support") == true
  in_schist = up_to_the_schist() + [dig(3, :girders), :read_markers, dig(3, :girders)]
  expect explanation_after(in_schist)?.starts_with("S6 is new, and in weak rock.") == true
}

test "a section that has been given enough isn't said to have too little support" {
  ringed = [dig(4, :spot_bolts), :reinforce(0, :closed_ring)]
  expect explanation_after(ringed)?.contains("has less support") == false
}

test "schist that was found wet isn't suspected of squeezing once it's drained" {
  var played = drive_on(34, up_to_the_drained_schist())
  expect played.book.hour == 40 and played.book.treatments[0].meters == meters(21, 33)
  expect planning.conditions_ahead(played.book, played.book.seen)[0].load(3) == 30
  for order in [dig(3, :girders)] + List.filled(12, Order.read_markers) {
    played.carry_out(order)
    words = explain(advise(played.book) else panic("the tunnel is finished"), played.book)
    expect not words.contains("squeezes") and not words.contains("less support")
  }

  expect played.book.hour == 74 and not played.book.markers[4].has_accelerated()
}

test "a section that's said to have too little support goes on to speed up" (detour: Detour) {
  set_time_limit(120s)
  for stage in detour.stages() {
    words = explain(advise(stage.book) else continue, stage.book)
    for section in stage.book.section_indexes() {
      if not words.starts_with("{section_name(section)} has less support") { continue }
      later = drive_then(stage, List.filled(3, Order.read_markers))
      expect later.caved_in is not none or later.book.markers[section].is_accelerating()
    }
  }
}

test "short of a hold, the planner's line names the section that the advice doubts" (
  detour: Detour,
) {
  set_time_limit(120s)
  for stage in detour.stages() {
    (book, given) = (stage.book, advise(stage.book) else continue)
    if is_on_hold(book) or book.meters_left() == 0 or recommend_round(book) is not none { continue }
    line = no_round(given, book)
    doubted = if given.reason is :doubt(section, _) { some(section) } else { none }
    expect book.section_indexes()
      .all(section => line.contains("{section_name(section)} ") == (section == doubted))
    expect line.contains("probe") == (planning.best_plan(book) is none)
  }
}

test "treatments and their offers are the same, whatever lies beyond the probe" (
  number: MountainNumber,
  beyond: Ground,
  orders: List<Order>,
) {
  var played = drive_then(Drive(Mountain(number)), [:probe]), given: List<Order> = [:probe]
  for order in orders {
    played.carry_out(order)
    given.push(order)
    var other = copy played.mountain
    other.truth[played.book.seen.size..].fill(beyond)
    book = drive_then(Drive(other), given).book
    expect book == played.book
    expect Treatment.all.all(kind => offer(kind, book) == offer(kind, played.book))
  }
}
