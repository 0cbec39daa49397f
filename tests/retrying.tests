// A change that fails and is tried again has to give the same result as one that never failed.
import hotplug { CoreSet, Fault, Machine }
import random { Rng }
import ./helpers { interrupt_numbers, task_numbers, view }
import ./requests { some_request }

test "a failed restoration doesn't reverse the next" {
  var machine = Machine.new(2)
  for _ in 0..4 { _ = machine.spawn_task(CoreSet.of([1])) }
  _ = machine.remove_core(1)

  fault = Fault { stage: :return_tasks, after_batches: 1 }
  expect machine.restore_core(1, fault) == :rolled_back(:return_tasks)
  expect machine.restore_core(1) == :completed and task_numbers(machine, 1) == [2, 3, 4, 1]
}

test "a failed resume doesn't send anything to another core in the next" {
  var machine = Machine.new(3)
  cores = CoreSet.of([1, 2])
  _ = machine.suspend(cores)
  for _ in 0..4 { _ = machine.spawn_task(cores) }
  for _ in 0..3 { _ = machine.add_interrupt(cores) }

  fault = Fault { stage: :return_tasks, after_batches: 1, core: 2 }
  expect machine.resume(cores, fault) == :rolled_back(:return_tasks)
  expect machine.resume(cores) == :completed
  expect task_numbers(machine, 1) == [1, 3] and interrupt_numbers(machine, 1) == [1, 3]
  expect task_numbers(machine, 2) == [2, 4] and interrupt_numbers(machine, 2) == [2]
}

test "nor does a restoration that fails part way through the displaced tasks" {
  var machine = Machine.new(3, batch_size: 1)
  _ = machine.suspend(CoreSet.of([1, 2]))
  for core in [2, 1, 2, 2] { _ = machine.spawn_task(CoreSet.of([core])) }

  fault = Fault { stage: :return_tasks, after_batches: 2 }
  expect machine.restore_core(2, fault) == :rolled_back(:return_tasks)
  expect machine.restore_core(2) == :completed
  expect task_numbers(machine, 2) == [1, 3, 4] and task_numbers(machine, 0) == [2]
}

fn some_cores(edit rng: Rng, among: [Size], count: Size) -> List<Size> {
  List.filled_by(count, _ => among[rng.below(among.size)])
}

// Begins any kind of change to any cores, unless it's refused.
fn begin_some_change(edit machine: Machine, edit rng: Rng, has_fault: Bool) {
  all = machine.all_cores.iter().list()
  online = all.filter(core => machine.state_of(core) == :online)
  core = rng.below(all.size)
  alike = all.filter(other => online.has(other) == online.has(core))
  others = some_cores(edit rng, alike, count: rng.below(3))
  var request = some_request(edit rng, core, others, online)
  if has_fault { request.add_fault(edit rng, is_late: true) }
  request.begin(edit machine) catch _ {}
}

// There are no timers or calls, since a failed change may leave them otherwise.
fn act(edit machine: Machine, edit rng: Rng) {
  all = machine.all_cores.iter().list()
  permitted = CoreSet.of(some_cores(edit rng, all, count: 1 + rng.below(3)))
  core = rng.below(machine.core_count())
  task = rng.choice(machine.tasks_on(core))
  interrupt = rng.choice(machine.interrupts_on(core))
  match rng.below(40) {
    0..=3 => _ = machine.spawn_task(permitted)
    4..=7 => _ = machine.add_interrupt(permitted)
    8 => if task is some(id) { machine.end_task(id) }
    9 => if interrupt is some(id) { machine.remove_interrupt(id) }
    10 | 11 => if task is some(id) { machine.set_task_cores(id, permitted) }
    12 | 13 => if interrupt is some(id) { machine.set_interrupt_cores(id, permitted) }
    14 | 15 => _ = machine.switch_task(core)
    16 => if rng.below(20) == 0 { machine.mark_faulty(core) }
    17..=22 => if machine.change() is not none { _ = machine.finish() }
    else => if machine.change() is none {
      begin_some_change(edit machine, edit rng, has_fault: rng.below(4) == 0)
    } else {
      _ = machine.step()
    }
  }
}

test "no change that's rolled back makes a difference to a task or interrupt, however late" (
  seed: u64,
) {
  var rng = random.new(seed), faults = random.new(~seed)
  var clean = Machine.new(2 + rng.below(5), batch_size: 1 + rng.below(4))
  var troubled = copy clean
  for _ in 0..400 {
    if troubled.change() is none and faults.below(2) == 0 {
      begin_some_change(edit troubled, edit faults, has_fault: true)
      if troubled.change() is not none { expect troubled.finish() is :rolled_back(_) }
      _ = troubled.take_log()
    }

    var same = copy rng
    act(edit clean, edit rng)
    act(edit troubled, edit same)
    expect view(troubled) == view(clean) and troubled.take_log() == clean.take_log()
  }
}
