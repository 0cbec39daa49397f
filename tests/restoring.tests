import hotplug { CoreSet, Machine }
import ./helpers { busy_machine, interrupt_numbers, item_events, step_to, task_numbers }

test "only what was displaced returns to a restored core" {
  var machine = busy_machine()
  _ = machine.remove_core(1)
  expect machine.restore_core(1) == :completed and machine.state_of(1) == :online
  expect task_numbers(machine, 1) == [14, 2]
  expect interrupt_numbers(machine, 1) == [2, 14]
  expect machine.timers_on(1) == []
  fresh = machine.spawn_task(machine.all_cores)
  expect machine.core_of_task(fresh) == 1
}

test "a task regains whichever of its cores returns first" {
  var machine = Machine.new(4)
  task = machine.spawn_task(CoreSet.of([1, 2]))
  for core in 1..4 { _ = machine.remove_core(core) }
  _ = machine.take_log()

  first = each(1, 2)
  for core in [3, first, 3 - first] { _ = machine.restore_core(core) }
  expect item_events(edit machine) == [:moved(:task(task), 0, first), :regained(:task(task), first)]
}

test "a task that's displaced twice still finds its way back" {
  var machine = Machine.new(200)
  task = machine.spawn_task(CoreSet.of([199]))
  _ = machine.remove_core(199)
  _ = machine.take_log()
  _ = machine.remove_core(0)
  expect item_events(edit machine) == [:moved(:task(task), 0, 1), :displaced(:task(task), 1)]
  _ = machine.restore_core(199)
  expect machine.core_of_task(task) == 199
}

test "new permitted cores replace a displaced task's old preference" {
  var machine = Machine.new(2)
  _ = machine.remove_core(1)
  task = machine.spawn_task(CoreSet.of([1]))
  machine.set_task_cores(task, CoreSet.of([0]))
  _ = machine.restore_core(1)
  expect item_events(edit machine) == [:displaced(:task(task), 0), :regained(:task(task), 0)]
}

test "no task is overlooked when another ends between two batches" {
  var machine = Machine.new(3, batch_size: 2)
  for core in 1..3 { _ = machine.remove_core(core) }
  tasks = [2, 2, 2, 1, 1].map(core => machine.spawn_task(CoreSet.of([core])))
  machine.begin(:restore, 1)
  step_to(edit machine, :return_tasks)
  _ = machine.step()
  machine.end_task(tasks[each(0..3)])
  expect machine.finish() == :completed and machine.tasks_on(1) == tasks[3..]
}

test "a task that ended while it was displaced doesn't come back" {
  var machine = Machine.new(2)
  _ = machine.remove_core(1)
  machine.end_task(machine.spawn_task(CoreSet.of([1])))
  expect machine.restore_core(1) == :completed and machine.tasks_on(1) == []
}

test "other permitted cores that are gone too bring a new notice" {
  var machine = Machine.new(3)
  for core in 1..3 { _ = machine.remove_core(core) }
  task = machine.spawn_task(CoreSet.of([1]))
  interrupt = machine.add_interrupt(CoreSet.of([1]))
  _ = machine.take_log()

  machine.set_task_cores(task, CoreSet.of([2]))
  machine.set_interrupt_cores(interrupt, CoreSet.of([2]))
  expect machine.take_log() == [:displaced(:task(task), 0), :displaced(:interrupt(interrupt), 0)]
}

test "a task that's given other permitted cores, and is still displaced, keeps its place in line" {
  var machine = Machine.new(3)
  _ = machine.suspend(CoreSet.of([1, 2]))
  tasks = List.filled_by(3, _ => machine.spawn_task(CoreSet.of([2])))
  _ = machine.take_log()
  machine.set_task_cores(tasks[0], CoreSet.of([1, 2]))
  expect machine.take_log() == [:displaced(:task(tasks[0]), 0)]
  expect machine.restore_core(2) == :completed and task_numbers(machine, 2) == [1, 2, 3]
}
