test "listed cores that are next to each other are stored as a range is" {
  expect CoreSet.of([5, 3, 4, 4, 6]).shape.runs == CoreSet.range(3, 7).shape.runs
  expect CoreSet.of([0, 1, 3]).shape.runs == [Run { first: 0, last: 1 }, Run { first: 3, last: 3 }]
}
