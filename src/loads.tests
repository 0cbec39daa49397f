import random

test "a tie goes to the lowest number, and a closed core is never picked" {
  var loads = Loads.new(3)
  expect loads.lightest() == 0
  loads.add(0, 1)
  expect loads.lightest() == 1
  loads.set_open(1, false)
  expect loads.lightest() == 2
  expect loads.lightest_of(CoreSet.of([0, 1])) == 0
  expect loads.lightest_of(CoreSet.of([1])) is none
}

test "the tree picks the same core as a search of them all" (seed: u64) {
  core_count = each(1, 2, 3, 7, 130)
  var rng = random.new(seed), loads = Loads.new(core_count)
  var counts = List.filled(core_count, 0), is_open = List.filled(core_count, true)
  cores: List<Size> = List.filled_by(core_count, core => core)
  for _ in 0..2 * core_count + 20 {
    changed = rng.below(core_count)
    count = rng.below(4)
    loads.add(changed, count - counts[changed])
    counts[changed] = count
    is_last = cores.all(core => core == changed or not is_open[core])
    is_open[changed] = is_last or rng.below(3) > 0
    loads.set_open(changed, is_open[changed])

    permitted = cores.filter(_ => rng.below(core_count) < 2)
    expect loads.lightest() == cores.filter(core => is_open[core]).min_by(core => counts[core])
    expect loads.lightest_of(CoreSet.of(permitted))
      == permitted.filter(core => is_open[core]).min_by(core => counts[core])
  }
}
