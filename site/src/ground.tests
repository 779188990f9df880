test "water and a long round each add to the load" {
  expect Ground { rock: :schist }.load(3) == 30
  expect Ground { rock: :schist }.load(1) == 30
  expect Ground { rock: :schist }.load(5) == 36
  expect Ground { rock: :fault, is_wet: true }.load(6) == 58
}

test "the worst meter of a round may be in its middle" {
  wet_gneiss = Ground { rock: :gneiss, is_wet: true }
  expect worst([Ground { rock: :gneiss }, wet_gneiss, Ground { rock: :granite }], 3) == wet_gneiss
}

test "a change of rock or of water starts a new band" {
  (dry, wet) = (Ground { rock: :gneiss }, Ground { rock: :gneiss, is_wet: true })
  expect bands_of([]).is_empty()
  expect bands_of([dry, dry, wet, dry]).map(band => (band.from, band.to))
    == [(0, 2), (2, 3), (3, 4)]
}
