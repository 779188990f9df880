fn speed_after(hours: Int, take wall: Wall, strength: Int) -> Int {
  for _ in 0..hours { wall.pass_hour(strength) }
  wall.speed
}

test "a wall slows down if its support carries the load, and speeds up if not" {
  expect speed_after(1, Wall(:schist, 30), 30) == 720
  expect speed_after(1, Wall(:schist, 30), 29) == 773
  expect speed_after(200, Wall(:schist, 30), 30) == 0
}

test "squeezing schist seems to settle behind girders, and then turns" {
  wall = Wall(:schist, 30, is_squeezing: true)
  expect speed_after(9, wall, 34) < speed_after(8, wall, 34)
  expect speed_after(10, wall, 34) > speed_after(9, wall, 34)
}
