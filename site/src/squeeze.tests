import ./helpers { meters_of }

// A squeeze would outgrow these girders in their tenth hour.
fn dig_schist(edit book: Logbook) { book.record_advance(meters_of(3, :schist), :girders) }

fn wait(edit book: Logbook, hours: Int) {
  for _ in 0..hours { book.pass_hour() }
}

test "three readings after the turn clear a band, but not the next one" {
  var book = Logbook()
  dig_schist(edit book)
  for hour in 1..=12 {
    wait(edit book, 1)
    book.record_reading(0, 500)
    expect (suspect(book) == 0) == (9 <= hour < 12)
  }

  dig_schist(edit book)
  book.record_advance(meters_of(4, :gneiss), :shotcrete)
  dig_schist(edit book)
  wait(edit book, 20)
  expect suspect(book) == 3
}

test "a section with enough to spare for the whole squeeze needs no late readings" {
  var book = Logbook()
  dig_schist(edit book)
  book.record_reinforcement(0, :long_bolts)
  wait(edit book, 100)
  expect suspect(book) is none
}
