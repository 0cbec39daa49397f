import random { Rng }

// Some are one long run and some are scattered, and they're sparse enough that many miss each
// other.
fn some_cores(edit rng: Rng) -> List<Size> {
  var cores = List<Size>()
  for _ in 0..rng.below(12) {
    first = rng.below(300)
    for core in first..=first + rng.below(3) * rng.below(4) { cores.push(core) }
  }

  cores
}

test "it agrees with a search of both sets, the first time that it's asked and after" (seed: u64) {
  var rng = random.new(seed)
  cores = some_cores(edit rng)
  lists = List.filled_by(20, _ => some_cores(edit rng))
  var opening = Opening.new(CoreSet.of(cores))
  for list in lists + lists {
    expect opening.meets(CoreSet.of(list)) == list.any(core => cores.has(core))
  }
}

test "an item goes to the opening core that has the fewest, of those that it permits" {
  cores: List<Size> = each([2], [2, 3])
  var loads = Loads.new(5), opening = Opening.new(CoreSet.of(cores))
  for core in 1..5 { loads.set_open(core, cores.has(core)) }
  loads.add(2, 1)
  expect opening.core_for(CoreSet.of([1, 4]), loads) is none
  expect opening.core_for(CoreSet.of([1, 2]), loads) == 2
  expect opening.core_for(CoreSet.range(1, 5), loads) == cores.last()
}
