import ./advice { advise }
import ./detours { Detour }
import ./drive { Drive, Order }
import ./mountain { Mountain, MountainNumber }
import ./ground { Ground }
import ./helpers { dig, drive_after, drive_then, up_to_the_schist }

fn explanation_after(orders: [Order]) -> Text? {
  book = drive_after(orders).book
  explain(try advise(book), book)
}

test "it says whether a new section is watched for its support or for its rock" {
  expect explanation_after([dig(4, :spot_bolts)])?.starts_with("S1 has less support") == true
  in_schist = up_to_the_schist() + [dig(3, :girders), :read_markers, dig(3, :girders)]
  expect explanation_after(in_schist)?.starts_with("S6 is new, and in weak rock.") == true
}

test "a section that has been given enough isn't said to have too little support" {
  ringed = [dig(4, :spot_bolts), :reinforce(0, :closed_ring)]
  expect explanation_after(ringed)?.contains("has less support") == false
}

test "a section that's said to have too little support goes on to speed up" (detour: Detour) {
  set_time_limit(120s)
  for stage in detour.stages() {
    words = explain(advise(stage.book) else continue, stage.book)
    for section in stage.book.section_indexes() {
      if not words.starts_with("{section_name(section)} has less support") { continue }
      later = drive_then(stage, List.filled(3, Order.read_markers))
      expect later.caved_in is not none or later.book.markers[section].is_accelerating()
    }
  }
}

test "treatments and their offers are the same, whatever lies beyond the probe" (
  number: MountainNumber,
  beyond: Ground,
  orders: List<Order>,
) {
  var played = drive_then(Drive(Mountain(number)), [:probe]), given: List<Order> = [:probe]
  for order in orders {
    played.carry_out(order)
    given.push(order)
    var other = copy played.mountain
    other.truth[played.book.seen.size..].fill(beyond)
    book = drive_then(Drive(other), given).book
    expect book == played.book
    expect Treatment.all.all(kind => offer(kind, book) == offer(kind, played.book))
  }
}
