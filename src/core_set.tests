test "listed cores that are next to each other are stored as a range is" {
  expect CoreSet.of([5, 3, 4, 4, 6]).runs == CoreSet.range(3, 7).runs
  expect CoreSet.of([0, 1, 3]).runs.value == [Run { first: 0, last: 1 }, Run { first: 3, last: 3 }]
}
