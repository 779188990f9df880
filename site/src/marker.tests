import ./helpers { marker_with }

test "it takes three readings to see acceleration" {
  expect not Marker(0).is_accelerating()
  expect not marker_with([(10, 90_000)]).is_accelerating()
}

test "a steady speed isn't acceleration, and one micron more is" {
  expect not marker_with([(10, 1000), (20, 2000)]).is_accelerating()
  expect marker_with([(10, 1000), (20, 2001)]).is_accelerating()
}

test "speeds are compared, and not distances" {
  expect marker_with([(20, 2000), (22, 2300)]).is_accelerating()
  expect not marker_with([(2, 300), (22, 2300)]).is_accelerating()
}

test "only the latest readings count" {
  expect not marker_with([(10, 1000), (20, 3000), (30, 4000)]).is_accelerating()
  expect marker_with([(10, 3000), (20, 4000), (30, 5500)]).is_accelerating()
}

test "a reading is due after 24 hours, and overdue after 25" {
  read_once = marker_with([(10, 1000)])
  expect not read_once.is_overdue(34)
  expect read_once.is_overdue(35)
  expect read_once.is_overdue(Int.max_value())
}

test "the speed comes from the last two readings" {
  expect Marker(0).speed() is none
  expect marker_with([(10, 9000), (22, 10_500)]).speed() == 3.0
}
