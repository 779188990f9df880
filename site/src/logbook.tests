import ./helpers { meters_of }

test "a round that runs past the probe adds only the new meters to what's been seen" {
  var book = Logbook()
  book.record_probe(meters_of(4, :granite))
  book.record_advance(meters_of(4, :granite) + meters_of(2, :fault), :girders)
  expect book.seen == meters_of(4, :granite) + meters_of(2, :fault)
  expect book.probed_ahead().is_empty() and book.meters_left() == 114
  expect book.worst_ground(0).rock == :fault
}

test "a round inside the probe leaves the rest of it ahead" {
  var book = Logbook()
  book.record_probe(meters_of(4, :granite) + meters_of(3, :schist))
  book.record_advance(meters_of(4, :granite), :spot_bolts)
  expect book.probed_ahead() == meters_of(3, :schist)
}

test "reinforcement strengthens its own section, and leaves the initial class on record" {
  var book = Logbook()
  book.record_advance(meters_of(3, :schist), :shotcrete)
  book.record_advance(meters_of(3, :schist), :girders)
  book.record_reinforcement(0, :closed_ring)
  book.record_reinforcement(0, :long_bolts)
  expect book.sections.map(dug => dug.support) == [:shotcrete, :girders]
  expect book.strength(0) == 54 and book.strength(1) == 34
  expect book.has_remedy(0, :long_bolts) and not book.has_remedy(1, :long_bolts)
}
