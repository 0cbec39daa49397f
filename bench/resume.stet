// Times changes that look at many displaced items and move none. test/speed.sh checks what it
// prints.
import hotplug { CoreSet, Fault, Machine }
import random

const core_count = 4096
const item_count = 100_000

fn listed(start: Size, end: Size, gap: Int = 1) -> CoreSet {
  cores: List<Size> = List.filled_by((end - start).ceil_div(gap), at => start + at * gap)
  CoreSet.of(cores)
}

fn has_moved(edit machine: Machine) -> Bool {
  machine.take_log().any(event => event is :moved(_, _, _))
}

// Tasks wait for the upper half of the cores, and the lower half is woken 64 at a time.
fn wake_lower_half(gap: Int) {
  var machine = Machine.new(core_count)
  _ = machine.suspend(CoreSet.range(1, core_count))
  permitted = listed(2048, core_count, gap)
  for _ in 0..item_count { _ = machine.spawn_task(permitted) }

  start = Clock.monotonic()
  for first in 1..2048 by 64 {
    _ = machine.resume(CoreSet.range(first, min(first + 64, 2048)))
  }

  elapsed = Clock.monotonic() - start
  verdict = if elapsed < 2s and not has_moved(edit machine) { "ok" } else { "FAILED" }
  Console.print("{verdict}: 32 resumes, with permitted cores {gap} apart, in {elapsed}")
}

// How the cores that items wait for lie among the ones that change.
type Layout = halves | alternating | scattered

// Returns the cores that items wait for, and the others. Core 0 is in neither.
fn divide(layout: Layout) -> (List<Size>, List<Size>) {
  var awaited = List<Size>(), others = List<Size>(), rng = random.new(1)
  for core in 1..core_count {
    is_awaited = match layout {
      :halves => core >= core_count / 2
      :alternating => core % 2 == 0
      :scattered => rng.below(2) == 0
    }

    if is_awaited { awaited.push(core) } else { others.push(core) }
  }

  (awaited, others)
}

// Only core 0 is online, and its tasks and interrupts take these sets in turn.
fn waiting_for(sets: [CoreSet]) -> Machine {
  var machine = Machine.new(core_count)
  _ = machine.suspend(CoreSet.range(1, core_count))
  for at in 0..item_count / 2 {
    _ = machine.spawn_task(sets[at % sets.size])
    _ = machine.add_interrupt(sets[at % sets.size])
  }

  machine
}

// These are the changes that look at what's displaced.
type Scenario = resume | failed_resume | failed_suspend

// It takes the best of several tries, since other programs may be running.
fn time_scenario(edit machine: Machine, scenario: Scenario, cores: CoreSet) -> Duration {
  var best = 1h
  for _ in 0..3 {
    if scenario == :failed_suspend { _ = machine.resume(cores) }
    start = Clock.monotonic()
    _ = match scenario {
      :resume => machine.resume(cores)
      :failed_resume => machine.resume(cores, Fault {
        stage: :return_tasks,
        after_batches: item_count,
        core: cores.last(),
      })
      :failed_suspend => machine.suspend(cores, Fault { stage: :drain_calls })
    }

    best = min(best, Clock.monotonic() - start)
    if scenario != :failed_resume { _ = machine.suspend(cores) }
  }

  best
}

// Items that wait for these sets have to cost about as much as if they waited for a single core.
fn compare_with_one_core(title: Str, sets: [CoreSet], awaited: [Size], others: [Size]) {
  var machine = waiting_for(sets), plain = waiting_for([CoreSet.of(awaited[..1])])
  for count in [1, 2, 64, others.size] {
    cores = CoreSet.of(others.last_items(count))
    for scenario in Scenario.all {
      elapsed = time_scenario(edit machine, scenario, cores)
      limit = time_scenario(edit plain, scenario, cores) * 8 + 20ms
      verdict = if elapsed < limit and not has_moved(edit machine) { "ok" } else { "FAILED" }
      Console.print("{verdict}: {title}: {scenario.name} of {count} in {elapsed}, against {limit}")
    }
  }
}

fn main() {
  for layout in Layout.all {
    (awaited, others) = divide(layout)
    for count in [1, 50] {
      lists = List.filled_by(count, skipped => CoreSet.of(awaited[skipped..]))
      compare_with_one_core("{count} {layout.name}", lists, awaited, others)
    }
  }

  (upper, lower) = divide(:halves)
  ranges =
    List.filled_by(item_count / 2, at => CoreSet.range(upper[at % 250], core_count - at / 250))
  compare_with_one_core("a range each", ranges, upper, lower)

  for gap in [1, 2] { wake_lower_half(gap) }
}
