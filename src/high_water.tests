test "a list that empties shrinks each time that it's down to a quarter, until it's short" {
  var high_water = HighWater.new(), shrunk_at = List<Int>()
  for size in reverse 0..1600 {
    if high_water.has_ebbed(from: size + 1, to: size) { shrunk_at.push(size) }
  }

  expect shrunk_at == [400, 100, 25]
}

test "a list that hovers where it last shrank doesn't shrink again" {
  var high_water = HighWater.new()
  expect high_water.has_ebbed(from: 1600, to: 400)
  for _ in 0..10 { expect not high_water.has_ebbed(from: 401, to: 400) }
}
