import ./drive { Drive, Order }
import ./helpers {
  dig, drain, drive_after, drive_on, grout, meters, meters_of, up_to_the_drained_schist,
  up_to_the_schist,
}
import ./logbook { Logbook }

fn listed(played: Drive) -> List<(Treatment, List<Size>, Size)> {
  played.book.treatments.map(done => (done.kind, done.meters, done.finished_hour))
}

test "nothing is treated before it's probed, or twice" {
  expect drive_after([drain, grout]) == drive_after([])
  played = drive_after([:probe, drain, grout, grout, dig(6, :spot_bolts), grout])
  expect listed(played) == [(:grout, meters(0, 8), 13), (:grout, meters(8, 14), 28)]
}

test "grout skips wet meters until they're drained, and can treat several stretches" {
  var book = Logbook()
  book.record_probe(
    meters_of(2, :gneiss) + meters_of(4, :fault, is_wet: true) + meters_of(14, :schist)
  )
  expect book.treatable(:grout) == [0, 1, 6, 7] and book.treatable(:drain) == meters(2, 6)
  book.record_treatment(:grout)
  book.record_treatment(:drain)
  expect book.treatable(:grout) == meters(2, 6) and book.treatable(:drain).is_empty()
}

test "a treatment that a cave-in interrupts isn't recorded" {
  neglect = [dig(6, :spot_bolts)] + List.filled(2, dig(6, :arches)) + [:probe, drain, grout]
  ended = drive_after(up_to_the_schist() + neglect)
  expect ended.caved_in == 5 and ended.book.hour == 101
  expect listed(ended) == [(:drain, meters(39, 49), 99)]
}

test "grout doesn't stop a squeeze, and a drain doesn't start one" {
  twelve = List.filled(12, Order.read_markers)
  grouted = drive_after(up_to_the_schist() + [:probe, grout, dig(4, :shotcrete)] + twelve)
  expect grouted.book.markers[5].is_accelerating()
  drained = drive_on(34, up_to_the_drained_schist() + [dig(3, :girders)] + twelve)
  expect not drained.book.markers[4].has_accelerated()
}
