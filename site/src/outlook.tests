import ./helpers { meters_of }

fn forecast() -> Line {
  meters_of(20, :granite) + meters_of(30, :schist) + meters_of(70, :gneiss)
}

fn likely_after_probing(core: [Ground]) -> List<Text> {
  var book = Logbook()
  book.record_probe(core)
  likely = cross_section(book, forecast()).map(meter => meter.ground)
  bands_of(likely).map(band => "{band.from} {band.ground.noun()}")
}

test "the forecast stands while nothing contradicts it" {
  expect likely_after_probing(meters_of(each(0, 10), :granite))
    == ["0 granite", "20 schist", "50 gneiss"]
}

test "a contact that comes early brings the later ones forward" {
  core = meters_of(16, :granite) + meters_of(4, :schist, is_wet: true)
  expect likely_after_probing(core) == ["0 granite", "16 wet schist", "46 gneiss"]
}

test "a contact that hasn't come pushes the later ones back" {
  expect likely_after_probing(meters_of(23, :granite)) == ["0 granite", "25 schist", "55 gneiss"]
}

test "a fault that wasn't forecast is expected to end soon, and keeps the earlier shift" {
  core = meters_of(16, :granite) + meters_of(10, :schist) + meters_of(1, :fault)
  expect likely_after_probing(core)
    == ["0 granite", "16 schist", "26 fault gouge", "29 schist", "46 gneiss"]
}

test "the evidence changes exactly at the face and at the end of the probe" {
  var book = Logbook()
  book.record_probe(meters_of(3, :granite))
  book.record_advance(meters_of(2, :granite), :spot_bolts)
  evidence = cross_section(book, forecast()).map(meter => meter.evidence)
  expect evidence == [Evidence.dug, :dug, :probed] + List.filled(117, Evidence.inferred)
}
