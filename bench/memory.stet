// Passes work from core to core, and prints the peak memory. A peak never falls, so each run takes
// one workload, which its arguments name. test/memory.sh checks what it prints.
import hotplug { CoreSet, Machine }
import unix { Process }

const core_count = 256
const item_count = 100_000

fn peak_megabytes() -> Int {
  :ok(_, _, bytes) = Process.resource_usage() else panic("a process can read its own usage")
  bytes / 1_000_000
}

// One core is awake at a time, and hands every timer to the next.
fn relay() {
  var machine = Machine.new(core_count)
  _ = machine.suspend(CoreSet.range(1, core_count))
  for deadline in 0..item_count { _ = machine.arm_timer(0, deadline) }
  for core in 1..core_count {
    _ = machine.restore_core(core)
    _ = machine.remove_core(core - 1)
    _ = machine.take_log()
  }

  Console.print("the last core has {machine.timers_on(core_count - 1).size.with_commas()} timers")
}

// Each core in turn fires a burst of timers, and runs a burst of calls.
fn bursts() {
  var machine = Machine.new(core_count)
  for core in 0..core_count {
    timers = List.filled_by(item_count, deadline => machine.arm_timer(core, deadline))
    if machine.fire_timers(item_count).map(fired => fired.timer) != timers { return }
    calls = List.filled_by(item_count, _ => machine.send_call(from: core, to: core))
    if machine.run_calls(core) != calls { return }
  }

  Console.print("every timer and call came back once")
}

fn main() {
  match Env.args() {
    ["relay"] => relay()
    ["bursts"] => bursts()
    else => panic("no workload has that name")
  }

  Console.print("peak: {peak_megabytes()} MB")
}
