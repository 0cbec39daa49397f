// A set is made before any machine can judge it, so it has to hold numbers of any size.
import hotplug { CoreSet, Machine, Refusal }
import random { Rng }

const core_count = 130

// Half of these are small, so that they meet and repeat. The rest are of every magnitude.
fn some_number(edit rng: Rng) -> Size {
  if rng.below(2) == 0 { rng.below(2 * core_count) } else { 1 << rng.below(57) }
}

fn expect_refused(edit machine: Machine, permitted: CoreSet, expected: Refusal) {
  expect machine.spawn_task(permitted) fails refusal and refusal == expected
  expect machine.add_interrupt(permitted) fails refusal and refusal == expected
}

// A machine takes a set unless it's empty or its highest core is missing.
fn expect_verdict(cores: CoreSet, highest: Size?) {
  var machine = Machine.new(core_count)
  expect cores.last() == highest
  match highest {
    none => expect_refused(edit machine, cores, :no_permitted_core)
    some(core) if core >= core_count => expect_refused(edit machine, cores, :no_such_core(core))
    some(_) => {
      task = machine.spawn_task(cores)
      expect machine.core_of_task(task) == cores.first_from(0)
    }
  }
}

test "permitted cores are refused if there are none, or with the highest that doesn't exist" {
  var machine = Machine.new(2)
  expect_refused(edit machine, CoreSet.of([]), :no_permitted_core)
  expect_refused(edit machine, CoreSet.range(1, 3), :no_such_core(2))
  expect_refused(edit machine, CoreSet.of([0, 2, 70]), :no_such_core(70))
  expect_refused(edit machine, CoreSet.of([1, 1 << 50]), :no_such_core(1 << 50))
  expect_refused(edit machine, CoreSet.range(0, 1 << 50), :no_such_core((1 << 50) - 1))
}

test "a set has just the cores that were listed, in any order and with repeats" (seed: u64) {
  var rng = random.new(seed)
  listed = List.filled_by(rng.below(8), _ => some_number(edit rng))
  cores = CoreSet.of(listed)

  expect cores.iter().list() == Set.of(listed).keys().sorted()
  for core in listed.flat_map(near => [near - 1, near, near + 1]) + [Int.min_value(), 0] {
    expect cores.has(core) == listed.any(other => other == core)
    expect cores.first_from(core) == listed.filter(other => other >= core).min()
  }

  expect_verdict(cores, listed.max())
}

test "a range has just the cores from its start up to its end" (seed: u64) {
  var rng = random.new(seed)
  first = some_number(edit rng)
  second = each(first, some_number(edit rng))
  (start, end) = (min(first, second), max(first, second))
  cores = CoreSet.range(start, end)

  for skipped in 0..3 {
    expect cores.iter().get(skipped) == if start + skipped < end { start + skipped } else { none }
  }

  for core in [Int.min_value(), start - 1, start, end - 1, end, Int.max_value()] {
    expect cores.has(core) == (start <= core < end)
    expect cores.first_from(core) == if max(core, start) < end { max(core, start) } else { none }
  }

  expect_verdict(cores, if start < end { end - 1 } else { none })
}

test "all_cores has every core of its machine" {
  count = each(1, 63, 64, 65, 4096)
  expect Machine.new(count).all_cores.iter().list() == List.filled_by(count, core => core)
}
