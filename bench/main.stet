// Times changes to a core that has a million tasks and a million timers.
import hotplug { CoreCount, CoreSet, Fault, Goal, Machine }
import random

const item_count = 1_000_000

// Everything is on core 0, and every other task permits only that core.
fn crowded_machine(core_count: CoreCount) -> Machine {
  var machine = Machine.new(core_count), rng = random.new(1)
  pinned = CoreSet.of([0])
  for index in 0..item_count {
    task = machine.spawn_task(pinned)
    if index % 2 == 0 { machine.set_task_cores(task, machine.all_cores) }
    _ = machine.arm_timer(0, deadline: rng.below(1_000_000_000))
  }

  machine
}

fn time_change(edit machine: Machine, title: Str, goal: Goal, fault: Fault? = none) {
  machine.begin(goal, 0, fault)
  var total = 0s, longest = 0s, pause = 0s, moves = 0
  while machine.change() is some(change) {
    start = Clock.monotonic()
    _ = machine.step()
    elapsed = Clock.monotonic() - start

    total += elapsed
    longest = max(longest, elapsed)
    if change.stage == :power_off { pause = elapsed }
    moves += machine.take_log().count(event => event is :moved(_, _, _))
  }

  Console.print(
    "  {title}: {moves.with_commas()} moves in {total}, longest step {longest}, pause {pause}"
  )
}

fn main() {
  for core_count in [4, 64, 4096] {
    Console.print("{core_count} cores")
    var machine = crowded_machine(core_count)
    time_change(edit machine, "failed removal", :remove, Fault {
      stage: :power_off,
      after_batches: 1,
    })

    time_change(edit machine, "removal", :remove)
    time_change(edit machine, "restoration", :restore)
  }
}
