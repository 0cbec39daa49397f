// A change that fails and is tried again has to give the same result as one that never failed.
import hotplug { CoreSet, Fault, Machine }

fn tasks_on(machine: Machine, core: Int) -> List<Int> {
  machine.tasks_on(core).map(task => task.number)
}

fn interrupts_on(machine: Machine, core: Int) -> List<Int> {
  machine.interrupts_on(core).map(interrupt => interrupt.number)
}

test "a failed restoration doesn't reverse the next" {
  var machine = Machine.new(2)
  for _ in 0..4 { _ = machine.spawn_task(CoreSet.of([1])) }
  _ = machine.remove_core(1)

  fault = Fault { stage: :return_tasks, after_batches: 1 }
  expect machine.restore_core(1, fault) == :rolled_back(:return_tasks)
  expect machine.restore_core(1) == :completed and tasks_on(machine, 1) == [2, 3, 4, 1]
}

test "a failed resume doesn't send anything to another core in the next" {
  var machine = Machine.new(3)
  cores = CoreSet.of([1, 2])
  _ = machine.suspend(cores)
  for _ in 0..4 { _ = machine.spawn_task(cores) }
  for _ in 0..3 { _ = machine.add_interrupt(cores) }

  fault = Fault { stage: :return_tasks, after_batches: 1, core: 2 }
  expect machine.resume(cores, fault) == :rolled_back(:return_tasks)
  expect machine.resume(cores) == :completed
  expect tasks_on(machine, 1) == [1, 3] and interrupts_on(machine, 1) == [1, 3]
  expect tasks_on(machine, 2) == [2, 4] and interrupts_on(machine, 2) == [2]
}

test "nor does a restoration that fails part way through the displaced tasks" {
  var machine = Machine.new(3, batch_size: 1)
  _ = machine.suspend(CoreSet.of([1, 2]))
  for core in [2, 1, 2, 2] { _ = machine.spawn_task(CoreSet.of([core])) }

  fault = Fault { stage: :return_tasks, after_batches: 2 }
  expect machine.restore_core(2, fault) == :rolled_back(:return_tasks)
  expect machine.restore_core(2) == :completed
  expect tasks_on(machine, 2) == [1, 3, 4] and tasks_on(machine, 0) == [2]
}
