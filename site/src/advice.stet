// What the console recommends doing next. It sees only the logbook, as the geologist does.
import ./creep { trend_of }
import ./drive { Order }
import ./ground
import ./logbook { Logbook }
import ./marker { shows_acceleration }
import ./planning
import ./reinforcing { next_remedy, urgent_remedy }
import ./squeeze
import ./support { Plan }
import ./treating { Saving, best_saving }

// A new marker in weak rock is read this often, until its trend is known.
const watching_hours = 8

// Each number is the position of the section that the advice is about.
pub type Reason =
  | accelerating(Size)
  | awaiting_effect(Size)
  | overdue(Size)
  | cannot_wait(Size)
  | slowing_too_late(Size)
  | not_settling(Size)
  | no_trend_yet(Size)
  | may_be_squeezing(Size)
  | falling_due(Size)
  | unprobed
  | worth_treating(Saving)
  | all_clear

// The section that has gone wrong, or may have, if the advice is about one.
pub fn Reason.troubled_section(self) -> Size? {
  match self {
    :accelerating(section)
      | :awaiting_effect(section)
      | :overdue(section)
      | :cannot_wait(section)
      | :slowing_too_late(section)
      | :not_settling(section)
      | :may_be_squeezing(section) => section
    else => none
  }
}

// Every other reason is a hold, or a wall in doubt.
spec fn doubts_no_wall(reason: Reason) -> Bool {
  reason is :falling_due(_) | :unprobed | :worth_treating(_) | :all_clear
}

pub data Advice { order: Order, reason: Reason }

// Whether the face should stand still.
pub fn is_on_hold(book: Logbook) -> Bool {
  claim result == any marker in book.markers {
    shows_acceleration(marker.readings) or book.hour - marker.latest().hour > 24
  }

  book.markers.any(marker => marker.is_accelerating() or marker.is_overdue(book.hour))
}

// The round that the advice would choose for the ground as it stands, even if it has another job to
// do first. To recommend a round is to recommend advancing, so there's none during a hold, or
// while a wall is in doubt.
pub fn recommend_round(book: Logbook) -> Plan? {
  // No round is recommended while a section is accelerating or its reading is overdue.
  claim if result is not none {
    every marker in book.markers {
      not shows_acceleration(marker.readings) and book.hour - marker.latest().hour <= 24
    }
  }

  // It has all been probed, and its class carries the ground with only the finished treatments.
  claim if result is some(plan) {
    every meter in book.face..book.face + plan.length {
      meter < book.seen.size and book.condition(meter).load(plan.length) <= plan.support.strength
    }
  }

  if tend_walls(book) is none { planning.best_plan(book) } else { none }
}

// The tunnel is through, and every section is settling or settled, by a reading that isn't overdue.
pub spec fn is_fit_to_hand_over(book: Logbook) -> Bool {
  book.face == ground.tunnel_length and every section, marker in book.markers {
    (trend_of(book, section) is :settling | :settled) and book.hour - marker.latest().hour <= 24
  }
}

// There's no advice once the tunnel is through and every section is settling.
pub fn advise(book: Logbook) -> Advice? {
  // Advancing is never recommended while a section is accelerating or its reading is overdue, and
  // nor is a treatment, and nor is the tunnel called finished.
  claim if result is none or result?.order is some(:advance(_) | :treat(_)) {
    every marker in book.markers {
      not shows_acceleration(marker.readings) and book.hour - marker.latest().hour <= 24
    }
  }

  // The crew is never sent into rock that nobody has seen, or under support too light for it.
  claim if result?.order is some(:advance(plan)) {
    every meter in book.face..book.face + plan.length {
      meter < book.seen.size and book.condition(meter).load(plan.length) <= plan.support.strength
    }
  }

  // The advice and the planner never recommend different rounds.
  claim if result?.order is some(:advance(plan)) { recommend_round(book) == plan }

  // The planner has a round only beside advice that doubts no wall. It then always has one, if the
  // next 6 m, or all that's left, has been probed.
  claim if result is some(given) and doubts_no_wall(given.reason) {
    if book.probed_ahead().size >= min(6, book.meters_left()) > 0 {
      recommend_round(book) is not none
    }
  } else {
    recommend_round(book) is none
  }

  // A treatment is recommended only with a saving that's more than it takes, and any grout too.
  claim if result is some(given) and given.order is :treat(kind) {
    given.reason is :worth_treating(saving)
      and saving.kind == kind
      and saving.hours > given.order.hours() + if saving.counts_grout { 8 } else { 0 }
  }

  // There's advice until the tunnel can be handed over, and the crew can always carry it out.
  claim (result is none) == is_fit_to_hand_over(book)
  claim if result is some(given) { given.order.is_possible(book) }

  if tend_walls(book) is some(advice) {
    return if advice.order is :read_markers { rescue(book) else advice } else { advice }
  }

  if book.meters_left() == 0 { return none }
  next = move_on(book)
  next_reading = book.hour + next.order.hours() + Order.read_markers.hours()
  falling_due = book.markers.find_where(marker => marker.is_overdue(next_reading))
  if falling_due is some(section) { read_because(:falling_due(section)) } else { next }
}

fn read_because(reason: Reason) -> Advice { Advice { order: :read_markers, reason } }

// The advice during a hold, or about a wall in doubt. It comes before any work at the face.
fn tend_walls(book: Logbook) -> Advice? {
  claim if result is some(given) { not doubts_no_wall(given.reason) }

  if answer_hold(book) is some(advice) { return advice }
  if doubt(book) is some(reason) { return avert_cave_in(book) else read_because(reason) }
  if book.meters_left() == 0 { return none }
  read_because(:may_be_squeezing(try squeeze.suspect(book)))
}

fn move_on(book: Logbook) -> Advice {
  plan = planning.best_plan(book) else return Advice { order: :probe, reason: :unprobed }
  if best_saving(book) is some(saving) {
    return Advice { order: :treat(saving.kind), reason: :worth_treating(saving) }
  }

  Advice { order: :advance(plan), reason: :all_clear }
}

// The section that has closed the most is dealt with first.
fn answer_hold(book: Logbook) -> Advice? {
  claim (result is not none) == is_on_hold(book)
  claim if result is some(given) {
    (given.order is :read_markers | :reinforce(_, _)) and given.order.is_possible(book)
  }

  accelerating = book.section_indexes().filter(section => book.markers[section].is_accelerating())
  for section in accelerating.sorted_by(section => -book.markers[section].latest().microns) {
    if next_remedy(book, section) is some(remedy) {
      return Advice { order: :reinforce(section, remedy), reason: :accelerating(section) }
    }
  }

  if book.markers.find_where(marker => marker.is_accelerating()) is some(section) {
    return read_because(:awaiting_effect(section))
  }

  read_because(:overdue(try book.markers.find_where(marker => marker.is_overdue(book.hour))))
}

// A reading takes time that a wall may not have, whatever the reading is for. An overdue wall is
// read all the same, since fearing the worst of it would take hours from those in real trouble.
fn rescue(book: Logbook) -> Advice? {
  claim if result is some(given) { given.reason is :cannot_wait(_) }

  for section, marker in book.markers {
    if marker.is_overdue(book.hour) { continue }
    if urgent_remedy(book, section, Order.read_markers.hours()) is some(remedy) {
      return Advice { order: :reinforce(section, remedy), reason: :cannot_wait(section) }
    }
  }

  none
}

// A wall that has begun to slow down may still be going too fast to stop in time.
fn avert_cave_in(book: Logbook) -> Advice? {
  for section in book.section_indexes() {
    final = creep.shown_curve(book, section)?.final_millimeters() else continue
    if final >= creep.collapse_millimeters and next_remedy(book, section) is some(remedy) {
      return Advice { order: :reinforce(section, remedy), reason: :slowing_too_late(section) }
    }
  }

  none
}

// Something short of a hold that another reading would clear up.
fn doubt(book: Logbook) -> Reason? {
  proved require not is_on_hold(book)
  spec are_all_settling = every section in 0..book.markers.size {
    trend_of(book, section) is :settling | :settled
  }

  claim if are_all_settling { result is none }
  claim if result is none and book.meters_left() == 0 { are_all_settling }

  for section in 0..book.markers.size {
    match trend_of(book, section) {
      :not_settling => return :not_settling(section)
      :too_early if needs_watching(book, section) => return :no_trend_yet(section)
      else => {}
    }
  }

  none
}

fn needs_watching(book: Logbook, section: Size) -> Bool {
  is_weak = book.worst_ground(section).rock.is_weak
  hours_unread = book.hour - book.markers[section].latest().hour
  book.meters_left() == 0
    or book.shortfall(section) > 0
    or (is_weak and hours_unread >= watching_hours)
}
