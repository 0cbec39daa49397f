// Passes work from core to core, and prints the peak memory. A peak never falls, so each run takes
// one workload, which its arguments name. test/memory.sh checks what it prints.
import hotplug { CoreSet, Fault, Item, Machine }
import unix { Process }

const core_count = 256
const item_count = 100_000

fn peak_megabytes() -> Int {
  :ok(_, _, bytes) = Process.resource_usage() else panic("a process can read its own usage")
  bytes / 1_000_000
}

// One core is awake at a time, and hands every timer to the next.
fn relay() {
  var machine = Machine.new(core_count)
  _ = machine.suspend(CoreSet.range(1, core_count))
  for deadline in 0..item_count { _ = machine.arm_timer(0, deadline) }
  for core in 1..core_count {
    _ = machine.restore_core(core)
    _ = machine.remove_core(core - 1)
    _ = machine.take_log()
  }

  Console.print("the last core has {machine.timers_on(core_count - 1).size.with_commas()} timers")
}

// Each core in turn fires a burst of timers, and runs a burst of calls.
fn bursts() {
  var machine = Machine.new(core_count)
  for core in 0..core_count {
    timers = List.filled_by(item_count, deadline => machine.arm_timer(core, deadline))
    if machine.fire_timers(item_count).map(fired => fired.timer) != timers { return }
    calls = List.filled_by(item_count, _ => machine.send_call(from: core, to: core))
    if machine.run_calls(core) != calls { return }
  }

  Console.print("every timer and call came back once")
}

type Work = tasks | interrupts | timers | calls

// What a core goes through while it holds the work. A suspended core is left offline.
type Treatment = no_change | removal | failed_removal | suspend | suspend_and_resume

const visit_size = 20_000

// Calls have no ids, so it returns none for them.
fn add_work(edit machine: Machine, work: Work, core: Size) -> List<Item> {
  permitted = CoreSet.of([core])
  var items = List<Item>()
  for deadline in 0..visit_size {
    match work {
      :tasks => items.push(:task(machine.spawn_task(permitted)))
      :interrupts => items.push(:interrupt(machine.add_interrupt(permitted)))
      :timers => items.push(:timer(machine.arm_timer(core, deadline)))
      :calls => _ = machine.send_call(from: 0, to: core)
    }
  }

  items
}

fn end_item(edit machine: Machine, item: Item) {
  match item {
    :task(id) => machine.end_task(id)
    :timer(id) => machine.cancel_timer(id)
    :interrupt(id) => machine.remove_interrupt(id)
  }
}

fn go_through(edit machine: Machine, treatment: Treatment, work: Work, core: Size) {
  match treatment {
    :no_change => _ = machine.run_calls(core)
    :removal => _ = machine.remove_core(core)
    :failed_removal => _ = machine.remove_core(
      core,
      if work == :calls {
        Fault { stage: :drain_calls, after_batches: (visit_size - 1) / machine.batch_size }
      } else {
        Fault { stage: :power_off }
      },
    )
    :suspend | :suspend_and_resume => _ = machine.suspend(CoreSet.of([core]))
  }

  if treatment == :suspend_and_resume { _ = machine.resume(CoreSet.of([core])) }
  _ = machine.take_log()
}

// Work visits each core in turn. One item of each visit is left, or a batch of calls, since a core
// has to give up its spare memory even if it's never emptied.
fn visits(work: Work, treatment: Treatment) {
  var machine = Machine.new(core_count)
  for core in 1..core_count {
    items = add_work(edit machine, work, core)
    go_through(edit machine, treatment, work, core)
    for at in 1..items.size { end_item(edit machine, items[at]) }
    if core == 8 { Console.print("at first: {peak_megabytes()} MB") }
  }
}

// Each item in turn is given a large set of its own, and ends.
fn own_sets(work: Work) {
  var machine = Machine.new(core_count)
  even: List<Size> = List.filled_by(core_count / 2, half => 2 * half)
  for at, item in add_work(edit machine, work, core: 0) {
    if item is :task(id) { machine.set_task_cores(id, CoreSet.of(even)) }
    if item is :interrupt(id) { machine.set_interrupt_cores(id, CoreSet.of(even)) }
    end_item(edit machine, item)
    if at == 8 { Console.print("at first: {peak_megabytes()} MB") }
  }
}

fn main() {
  match Env.args() {
    [work, "own_sets"] if Work.from_name(work) is some(kind) => own_sets(kind)
    [work, name]
      if Work.from_name(work) is some(kind) and Treatment.from_name(name) is some(treatment) =>
        visits(kind, treatment)
    ["relay"] => relay()
    ["bursts"] => bursts()
    else => panic("no workload has that name")
  }

  Console.print("peak: {peak_megabytes()} MB")
}
