test "a round takes four hours, and its support is rounded up to whole hours" {
  expect Plan { length: 6, support: :spot_bolts }.hours() == 7
  expect Plan { length: 1, support: :spot_bolts }.hours() == 5
  expect Plan { length: 3, support: :girders }.hours() == 10
  expect Plan { length: 6, support: :arches }.hours() == 22
}

test "a class carries a load that equals its strength" {
  expect lightest_for(24) == :shotcrete
  expect lightest_for(25) == :girders
  expect lightest_for(58) == :arches
}
