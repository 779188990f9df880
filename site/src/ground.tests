test "a change of rock or of water starts a new band" {
  (dry, wet) = (Ground { rock: :gneiss }, Ground { rock: :gneiss, is_wet: true })
  expect bands_of([]).is_empty()
  expect bands_of([dry, dry, wet, dry]).map(band => (band.from, band.to))
    == [(0, 2), (2, 3), (3, 4)]
}
