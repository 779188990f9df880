fn count_faults(line: [Ground]) -> Int { bands_of(line).count(band => band.ground.rock == :fault) }

test "every mountain has eight bands, a squeezing schist and a fault that the forecast missed" {
  for number in 1..=9999 {
    made = Mountain(number)
    expect bands_of(made.truth).size == 8
    expect bands_of(made.truth).has(made.squeezing) and made.squeezing.ground.rock == :schist
    expect count_faults(made.truth) == 2 and count_faults(made.forecast) == 1
    expect made.forecast.all(ground => not ground.is_wet)
    expect made.forecast[0] == made.truth[0] and not made.truth[0].rock.is_weak
  }
}

test "a mountain depends on its number alone" {
  expect Mountain(7) == Mountain(7)
  expect Mountain(7).truth != Mountain(8).truth
}

// Saved drives are replayed, so a change to the generator would change what people have dug.
test "mountain 1 stays as it is" {
  expect bands_of(Mountain(1).truth).map(band => "{band.from} {band.ground.noun()}") == [
    "0 gneiss",
    "19 schist",
    "39 wet granite",
    "57 wet schist",
    "72 wet fault gouge",
    "79 granite",
    "100 wet fault gouge",
    "105 gneiss",
  ]
  expect Mountain(1).squeezing.from == 19
}
