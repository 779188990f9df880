// What the console recommends doing next. It sees only the logbook, as the geologist does.
import ./creep { trend_of }
import ./drive { Order }
import ./ground
import ./logbook { Logbook }
import ./marker { shows_acceleration }
import ./planning
import ./reinforcing { next_remedy, urgent_remedy }
import ./squeeze
import ./support { Plan }
import ./treating { Saving, best_saving }

// A new marker in weak rock is read this often, until its trend is known.
const watching_hours = 8

// Why the face is on hold.
pub type Hold = accelerating | awaiting_effect | overdue

// Why a wall is in doubt. That's no hold in itself, but no round is recommended meanwhile.
pub type Doubt = cannot_wait | slowing_too_late | not_settling | no_trend_yet | may_be_squeezing

pub type Reason =
  | hold(section: Size, cause: Hold)
  | doubt(section: Size, cause: Doubt)
  | falling_due(section: Size)
  | unprobed
  | worth_treating(Saving)
  | all_clear

// Every other reason is a hold, or a wall in doubt.
spec fn doubts_no_wall(reason: Reason) -> Bool {
  reason is :falling_due(_) | :unprobed | :worth_treating(_) | :all_clear
}

pub data Advice { order: Order, reason: Reason }

// Whether the face should stand still.
pub fn is_on_hold(book: Logbook) -> Bool {
  claim result == any marker in book.markers {
    shows_acceleration(marker.readings) or book.hour - marker.latest().hour > 24
  }

  book.markers.any(marker => marker.is_accelerating() or marker.is_overdue(book.hour))
}

// The round that the advice would choose for the ground as it stands, even if it has another job to
// do first. To recommend a round is to recommend advancing, so there's none during a hold, or
// while a wall is in doubt.
pub fn recommend_round(book: Logbook) -> Plan? {
  // No round is recommended while a section is accelerating or its reading is overdue.
  claim if result is not none {
    every marker in book.markers {
      not shows_acceleration(marker.readings) and book.hour - marker.latest().hour <= 24
    }
  }

  // It has all been probed, and its class carries the ground with only the finished treatments.
  claim if result is some(plan) {
    every meter in book.face..book.face + plan.length {
      meter < book.seen.size and book.condition(meter).load(plan.length) <= plan.support.strength
    }
  }

  if is_on_hold(book) or has_wall_in_doubt(book) { none } else { planning.best_plan(book) }
}

// The tunnel is through, and every section is settling or settled, by a reading that isn't overdue.
pub spec fn is_fit_to_hand_over(book: Logbook) -> Bool {
  book.face == ground.tunnel_length and every section, marker in book.markers {
    (trend_of(book, section) is :settling | :settled) and book.hour - marker.latest().hour <= 24
  }
}

// There's no advice once the tunnel is through and every section is settling.
pub fn advise(book: Logbook) -> Advice? {
  // Advancing is never recommended while a section is accelerating or its reading is overdue, and
  // nor is a treatment, and nor is the tunnel called finished.
  claim if result is none or result?.order is some(:advance(_) | :treat(_)) {
    every marker in book.markers {
      not shows_acceleration(marker.readings) and book.hour - marker.latest().hour <= 24
    }
  }

  // The crew is never sent into rock that nobody has seen, or under support too light for it.
  claim if result?.order is some(:advance(plan)) {
    every meter in book.face..book.face + plan.length {
      meter < book.seen.size and book.condition(meter).load(plan.length) <= plan.support.strength
    }
  }

  // The advice and the planner never recommend different rounds.
  claim if result?.order is some(:advance(plan)) { recommend_round(book) == plan }

  // The planner has a round only beside advice that doubts no wall. It then always has one, if the
  // next 6 m, or all that's left, has been probed.
  claim if result is some(given) and doubts_no_wall(given.reason) {
    if book.probed_ahead().size >= min(6, book.meters_left()) > 0 {
      recommend_round(book) is not none
    }
  } else {
    recommend_round(book) is none
  }

  // A treatment is recommended only with a saving that's more than it takes, and any grout too.
  claim if result is some(given) and given.order is :treat(kind) {
    given.reason is :worth_treating(saving)
      and saving.kind == kind
      and saving.hours > given.order.hours() + if saving.counts_grout { 8 } else { 0 }
  }

  // There's advice until the tunnel can be handed over, and the crew can always carry it out.
  claim (result is none) == is_fit_to_hand_over(book)
  claim if result is some(given) { given.order.is_possible(book) }

  // This is the whole order of priority. First comes a hold.
  if cause_of_hold(book) is some(reason) {
    return reinforce_accelerating(book) else read_unless_urgent(book, reason)
  }

  // Next comes a wall in doubt, for its trend and then for a squeeze.
  if doubt_about_trend(book) is some(reason) {
    return reinforce_slowing_too_late(book) else read_unless_urgent(book, reason)
  }

  if doubt_about_squeeze(book) is some(reason) { return read_unless_urgent(book, reason) }

  // Last comes the work at the face, unless it would make a reading late.
  if book.meters_left() == 0 { return none }
  work = work_at_face(book)
  if falling_due_during(book, work.order) is some(reason) { read_because(reason) } else { work }
}

// What a reading during a hold would be for, if no remedy comes first.
fn cause_of_hold(book: Logbook) -> Reason? {
  claim (result is not none) == is_on_hold(book)
  claim result is none | some(:hold(_, _))

  if book.markers.find_where(marker => marker.is_accelerating()) is some(section) {
    return :hold(section, :awaiting_effect)
  }

  :hold(try book.markers.find_where(marker => marker.is_overdue(book.hour)), :overdue)
}

// The section that has closed the most is dealt with first.
fn reinforce_accelerating(book: Logbook) -> Advice? {
  claim if result is some(given) {
    given.reason is :hold(_, _)
      and given.order is :reinforce(_, _)
      and given.order.is_possible(book)
  }

  accelerating = book.section_indexes().filter(section => book.markers[section].is_accelerating())
  for section in accelerating.sorted_by(section => -book.markers[section].latest().microns) {
    if next_remedy(book, section) is some(remedy) {
      return Advice { order: :reinforce(section, remedy), reason: :hold(section, :accelerating) }
    }
  }

  none
}

fn has_wall_in_doubt(book: Logbook) -> Bool {
  proved require not is_on_hold(book)

  doubt_about_trend(book) is not none or doubt_about_squeeze(book) is not none
}

// The first wall that isn't settling, or that has to be watched until it has a trend.
fn doubt_about_trend(book: Logbook) -> Reason? {
  proved require not is_on_hold(book)
  spec are_all_settling = every section in 0..book.markers.size {
    trend_of(book, section) is :settling | :settled
  }

  claim if are_all_settling { result is none }
  claim if result is none and book.meters_left() == 0 { are_all_settling }
  claim result is none | some(:doubt(_, _))

  for section in 0..book.markers.size {
    match trend_of(book, section) {
      :not_settling => return :doubt(section, :not_settling)
      :too_early if needs_watching(book, section) => return :doubt(section, :no_trend_yet)
      else => {}
    }
  }

  none
}

fn needs_watching(book: Logbook, section: Size) -> Bool {
  is_weak = book.worst_ground(section).rock.is_weak
  hours_unread = book.hour - book.markers[section].latest().hour
  book.meters_left() == 0
    or book.shortfall(section) > 0
    or (is_weak and hours_unread >= watching_hours)
}

// A suspected squeeze holds up the next round, but not the handover.
fn doubt_about_squeeze(book: Logbook) -> Reason? {
  if book.meters_left() == 0 { return none }
  :doubt(try squeeze.suspect(book), :may_be_squeezing)
}

// A wall that has begun to slow down may still be going too fast to stop in time.
fn reinforce_slowing_too_late(book: Logbook) -> Advice? {
  claim if result is some(given) {
    given.reason is :doubt(_, :slowing_too_late) and given.order is :reinforce(_, _)
  }

  for section in book.section_indexes() {
    final = creep.shown_curve(book, section)?.final_millimeters() else continue
    if final >= creep.collapse_millimeters and next_remedy(book, section) is some(remedy) {
      return Advice {
        order: :reinforce(section, remedy),
        reason: :doubt(section, :slowing_too_late),
      }
    }
  }

  none
}

// A reading takes time that a wall may not have, whichever wall the reading is for. An overdue wall
// is read all the same, since fearing the worst of it would take hours from those in real trouble.
fn read_unless_urgent(book: Logbook, reason: Reason) -> Advice {
  claim result == read_because(reason)
    or (result.reason is :doubt(_, :cannot_wait) and result.order is :reinforce(_, _))

  for section, marker in book.markers {
    if marker.is_overdue(book.hour) { continue }
    if urgent_remedy(book, section, Order.read_markers.hours()) is some(remedy) {
      return Advice { order: :reinforce(section, remedy), reason: :doubt(section, :cannot_wait) }
    }
  }

  read_because(reason)
}

fn read_because(reason: Reason) -> Advice { Advice { order: :read_markers, reason } }

fn work_at_face(book: Logbook) -> Advice {
  plan = planning.best_plan(book) else return Advice { order: :probe, reason: :unprobed }
  if best_saving(book) is some(saving) {
    return Advice { order: :treat(saving.kind), reason: :worth_treating(saving) }
  }

  Advice { order: :advance(plan), reason: :all_clear }
}

// The first section whose reading would be late, if it were taken just after this job.
fn falling_due_during(book: Logbook, job: Order) -> Reason? {
  next_reading = book.hour + job.hours() + Order.read_markers.hours()
  :falling_due(try book.markers.find_where(marker => marker.is_overdue(next_reading)))
}
