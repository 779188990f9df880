// A drive is saved as its mountain's number and the orders that were given. Everything else is
// replayed from those, so no saved text can put the logbook in a state that its rules forbid.
import fields { Fields }
import json { Json }
import ./advice { advise, is_fit_to_hand_over, is_on_hold }
import ./drive { Drive, Order }
import ./ground { bands_of }
import ./logbook { Logbook, section_name }
import ./mountain { Line, Mountain, MountainNumber }
import ./support { Plan }
import ./wording { stretch }

pub data Saved {
  mountain: MountainNumber = 1,
  orders: List<Order> = [],
  has_given_up: Bool = false,
}

pub Saved is Json

// All the ways in which she can change what's saved.
pub type Change = give(Order) | give_up | start(MountainNumber)

// A line in the shift diary, written when a job ends.
pub data Entry { hour: Size, text: Text, is_against_hold: Bool = false }
pub Entry is Fields

pub type Ending = handed_over | caved_in(Size) | given_up

// The drive is private, since it has the true rock.
pub type History {
  saved: Saved,
  drive: Drive,
  pub readonly diary: List<Entry>,
  pub readonly ending: Ending?,
}
  claim if @ending is none { @drive.caved_in is none }

pub fn History.number(self) -> MountainNumber { @drive.mountain.number }

pub fn History.forecast(self) -> read Line { @drive.mountain.forecast }

pub fn History.book(self) -> read Logbook { @drive.book }

pub fn History.accepts(self, order: Order) -> Bool { @ending is none and @drive.accepts(order) }

// This is the only way to the true rock, since package.stet stops the views making a Mountain.
pub fn History.revealed(self) -> Mountain? {
  // The truth is out exactly when no more orders can be given.
  claim (result is not none) == every order: Order { not @accepts(order) }
  claim if result is some(shown) { shown == @drive.mountain }

  // Until the end, there's always a meter to dig or a marker to read.
  prove @ending is not none
    or @accepts(:read_markers)
    or @accepts(:advance(Plan { length: 1, support: :arches }))
  if @ending is none { none } else { @drive.mountain }
}

// `newest` is what's saved now. A tab may have missed another's work, and then its change was
// chosen for a drive that's no longer there, so it's refused.
pub fn History.apply(self, edit newest: Saved, change: Change) -> Bool {
  // Nothing that she hasn't seen is ever changed or thrown away.
  claim if old newest != @saved or not result { identical(newest, old newest) }
  claim result == (old newest == @saved and (if change is :give(order) { @accepts(order) }))
  claim if result {
    match change {
      :give(order) => newest.orders == old newest.orders + [order]
        and identical(newest, Saved { ..old newest, orders: newest.orders })
      :give_up => identical(newest, Saved { ..old newest, has_given_up: true })
      :start(mountain) => newest == Saved { mountain }
    }
  }

  if newest != @saved { return false }
  match change {
    :give(order) => {
      if not @accepts(order) { return false }
      newest.orders.push(order)
    }
    :give_up => newest.has_given_up = true
    :start(mountain) => newest = Saved { mountain }
  }

  true
}

// Once a saved drive has shown its true rock, no tab can add an order to it, whatever that tab
// shows.
pub fn stays_ended(take newest: Saved, shown: Saved, order: Order) -> Bool {
  claim result

  replay(newest).revealed() is none or not replay(shown).apply(edit newest, :give(order))
}

pub fn replay(saved: Saved) -> History {
  claim identical(result.saved, saved)

  // A drive ends when it's handed over, caves in or is given up, and at no other time.
  claim (result.ending == :handed_over)
    == (result.drive.caved_in is none and is_fit_to_hand_over(result.drive.book))
  claim (result.ending is not none)
    == (result.ending == :handed_over or result.drive.caved_in is not none or saved.has_given_up)

  var played = Drive(Mountain(saved.mountain))
  var diary = List<Entry>()
  for order in saved.orders {
    if not played.accepts(order) { continue }
    is_against_hold = order is :advance(_) and is_on_hold(played.book)
    played.carry_out(order)
    diary.push(Entry { hour: played.book.hour, text: report(order, played), is_against_hold })
  }

  History { saved, drive: played, diary, ending: ending_of(played, saved.has_given_up) }
}

fn ending_of(played: Drive, has_given_up: Bool) -> Ending? {
  claim (result == :handed_over) == (played.caved_in is none and is_fit_to_hand_over(played.book))

  // Whatever the fit says, nobody is handed a tunnel with an alarm or a barely watched section.
  claim if result == :handed_over {
    played.book.meters_left() == 0
      and not is_on_hold(played.book)
      and every marker in played.book.markers { marker.readings.size >= 3 }
  }

  if played.caved_in is some(section) { return :caved_in(section) }
  if advise(played.book) is none { return :handed_over }
  if has_given_up { :given_up } else { none }
}

// What came of the order that has just been carried out.
fn report(order: Order, played: Drive) -> Text {
  if played.caved_in is some(section) { return "{section_name(section)} caved in." }
  book = played.book
  match order {
    :probe => "Probed {ground_between(book, book.face, book.seen.size)}."
    :read_markers => report_readings(book)
    :advance(plan) => {
      exposed = ground_between(book, book.face - plan.length, book.face)
      "Dug {section_name(book.sections.size - 1)} with class {plan.support.numeral}: {exposed}."
    }
    :reinforce(_, _) => "{wording.command(order)} installed."
    :treat(kind) =>
      "{kind.done} {wording.stretches(book.treatments[book.treatments.size - 1].meters)}."
  }
}

fn report_readings(book: Logbook) -> Text {
  markers = book.markers.size.with_noun("marker", "markers")
  accelerating = book.markers.count(marker => marker.is_accelerating())
  if accelerating == 0 { return "Read {markers}." }
  "Read {markers}, and found {accelerating} accelerating."
}

fn ground_between(book: Logbook, from: Size, to: Size) -> Text {
  bands = bands_of(book.seen[from..to])
  bands
    .map(band => "{band.ground.noun()} at {stretch(from + band.from, from + band.to)}")
    .join(", ")
}
