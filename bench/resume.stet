// Times changes that look at many displaced items and move none. test/resume.sh checks what it
// prints.
import hotplug { CoreSet, Machine }

const core_count = 4096
const item_count = 100_000

fn listed(start: Size, end: Size, gap: Int = 1) -> CoreSet {
  cores: List<Size> = List.filled_by((end - start).ceil_div(gap), at => start + at * gap)
  CoreSet.of(cores)
}

fn has_moved(edit machine: Machine) -> Bool {
  machine.take_log().any(event => event is :moved(_, _, _))
}

// Tasks wait for the upper half of the cores, and the lower half is woken 64 at a time.
fn wake_lower_half(gap: Int) {
  var machine = Machine.new(core_count)
  _ = machine.suspend(CoreSet.range(1, core_count))
  permitted = listed(2048, core_count, gap)
  for _ in 0..item_count { _ = machine.spawn_task(permitted) }

  start = Clock.monotonic()
  for first in 1..2048 by 64 {
    _ = machine.resume(CoreSet.range(first, min(first + 64, 2048)))
  }

  elapsed = Clock.monotonic() - start
  verdict = if elapsed < 2s and not has_moved(edit machine) { "ok" } else { "FAILED" }
  Console.print("{verdict}: 32 resumes, with permitted cores {gap} apart, in {elapsed}")
}

fn main() {
  for gap in [1, 2] { wake_lower_half(gap) }
}
