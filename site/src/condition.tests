import ./ground { Rock }

fn dry(rock: Rock, is_grouted: Bool = false) -> Condition {
  Condition { ground: Ground { rock }, is_grouted }
}

fn wet(rock: Rock) -> Condition { Condition { ground: Ground { rock, is_wet: true } } }

test "water and a long round each add to the load" {
  expect dry(:schist).load(3) == 30
  expect dry(:schist).load(1) == 30
  expect dry(:schist).load(5) == 36
  expect wet(:fault).load(6) == 58
}

test "a drain takes off the water's six points, and grout ten more and two meters' loosening" {
  drained = Condition { ..wet(:fault), is_drained: true }
  expect drained.load(2) == 40 and drained.load(6) == 52
  grouted = Condition { ..drained, is_grouted: true }
  expect grouted.load(4) == 30 and grouted.load(6) == 36
}

test "grout lengthens the longest round by two meters, up to six" {
  expect Rock.all.map(rock => dry(rock, is_grouted: true).span()) == [6, 6, 5, 4]
}

test "the worst meter of a round may be in its middle" {
  expect find_worst([dry(:gneiss), wet(:gneiss), dry(:granite)], 3) == 1
}

test "grout can make a stronger rock the worst, but a tie goes to the weaker and then the nearer" {
  round = [dry(:gneiss), dry(:schist, is_grouted: true), dry(:schist, is_grouted: true)]
  expect find_worst(round, 5) == 0
  expect find_worst(round, 4) == 1
}
