import ./detours { Detour }
import ./helpers { meters_of }
import ./marker { speeds_up }
import ./neglect { Neglect }
import ./planning { conditions_ahead }

// A squeeze would outgrow these girders in their tenth hour.
fn dig_schist(edit book: Logbook) { book.record_advance(meters_of(3, :schist), :girders) }

fn wait(edit book: Logbook, hours: Int) {
  for _ in 0..hours { book.pass_hour() }
}

test "three readings after the turn clear a band, but not the next one" {
  var book = Logbook()
  dig_schist(edit book)
  for hour in 1..=12 {
    wait(edit book, 1)
    book.record_reading(0, 500)
    expect (suspect(book) == 0) == (9 <= hour < 12)
  }

  dig_schist(edit book)
  book.record_advance(meters_of(4, :gneiss), :shotcrete)
  dig_schist(edit book)
  wait(edit book, 20)
  expect suspect(book) == 3
}

test "a section with enough to spare for the whole squeeze needs no late readings" {
  var book = Logbook()
  dig_schist(edit book)
  book.record_reinforcement(0, :long_bolts)
  wait(edit book, 100)
  expect suspect(book) is none
}

test "a band is said to squeeze only if it does" (detour: Detour) {
  set_time_limit(120s)
  for stage in detour.stages() {
    expect shown_by(stage.book, stage.book.seen) is none
      or stage.mountain.squeezing.has(stage.book.face)
    for offset, meter in conditions_ahead(stage.book, stage.book.seen) {
      expect not meter.is_known_to_squeeze or stage.mountain.squeezing.has(stage.book.face + offset)
    }
  }
}

// Whether a marker has sped up in the readings since its section had the strength for its load.
fn has_sped_up_though_held(book: Logbook, section: Size) -> Bool {
  var missing = book.load(section) - book.sections[section].support.strength, since = 0
  for added in book.reinforcements_of(section) {
    if missing > 0 {
      (missing, since) = (missing - added.remedy.strength, added.hour)
    }
  }

  held = book.markers[section].readings.filter(reading => reading.hour >= since)
  missing <= 0 and any i in 2..held.size { speeds_up(held[i - 2], held[i - 1], held[i]) }
}

test "a reinforced section shows a squeeze just when it has sped up behind enough support" (
  neglect: Neglect,
) {
  set_time_limit(120s)
  for ground in [neglect.ground, Ground { rock: :schist }] {
    for stage in Neglect { ..neglect, ground }.stages() {
      is_shown = shown_by(stage.book, List.filled(20, ground)) == 0
      expect is_shown
        == (not stage.book.reinforcements.is_empty() and has_sped_up_though_held(stage.book, 0))
      if is_shown { expect stage.mountain.squeezing.has(0) }
    }
  }
}
