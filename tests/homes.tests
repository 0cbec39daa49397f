import hotplug { CoreSet, Fault, Machine, TaskId }
import ./helpers { busy_machine, count_homes, interrupt_numbers, item_events, step_to }

// On three cores, a task that permits 1 and 2 has been moved from 1 to 2 by a suspend.
fn away_from_home() -> (Machine, TaskId) {
  var machine = Machine.new(3)
  task = machine.spawn_task(CoreSet.of([1, 2]))
  expect machine.core_of_task(task) == 1 and machine.home_of_task(task) is none
  _ = machine.suspend(CoreSet.of([1]))
  expect machine.core_of_task(task) == 2 and machine.home_of_task(task) == 1
  _ = machine.take_log()
  (machine, task)
}

test "a second suspend doesn't change a home" {
  (start, task) = away_from_home()
  var machine = start
  _ = machine.suspend(CoreSet.of([2]))
  expect item_events(edit machine) == [:moved(:task(task), 2, 0), :displaced(:task(task), 0)]
  expect machine.home_of_task(task) == 1

  _ = machine.resume(CoreSet.of([1, 2]))
  expect item_events(edit machine) == [:moved(:task(task), 0, 1), :regained(:task(task), 1)]
  expect machine.home_of_task(task) is none
}

test "a restoration takes a home away once it completes, and brings nothing home" {
  (start, task) = away_from_home()
  var machine = start
  _ = machine.restore_core(1, Fault { stage: :return_tasks, after_batches: 1 })
  expect machine.home_of_task(task) == 1
  _ = machine.restore_core(1)
  expect machine.core_of_task(task) == 2 and machine.home_of_task(task) is none
}

test "permitted cores take a home away, even if they're the same ones" {
  (start, task) = away_from_home()
  var machine = start
  machine.set_task_cores(task, CoreSet.of([1, 2]))
  expect machine.home_of_task(task) is none
  _ = machine.resume(CoreSet.of([1]))
  expect machine.core_of_task(task) == 2
}

test "a task doesn't inherit the home of one that has ended" {
  (start, task) = away_from_home()
  var machine = start
  machine.end_task(task)
  fresh = machine.spawn_task(machine.all_cores)
  expect machine.home_of_task(task) is none and machine.home_of_task(fresh) is none
  _ = machine.resume(CoreSet.of([1]))
  expect machine.tasks_on(1) == []
}

test "a removal gives no home, and nor does a core that isn't permitted" {
  var machine = Machine.new(3)
  task = machine.spawn_task(CoreSet.of([2]))
  interrupt = machine.add_interrupt(CoreSet.of([2]))
  _ = machine.remove_core(2)
  _ = machine.suspend(CoreSet.of([0]))
  expect machine.core_of_task(task) == 1 and machine.core_of_interrupt(interrupt) == 1
  expect count_homes(machine) == 0
}

test "a rollback gives no home, even to what it moves off a core" {
  var machine = busy_machine()
  _ = machine.remove_core(1)
  machine.begin_resume(CoreSet.of([1]), Fault { stage: :return_tasks })
  step_to(edit machine, :return_tasks)
  for _ in 0..2 { _ = machine.spawn_task(CoreSet.of([1])) }
  _ = machine.add_interrupt(CoreSet.of([1]))
  expect machine.finish() == :rolled_back(:return_tasks) and count_homes(machine) == 0
}

test "losing most of a core's homes doesn't change which batch brings each of the rest home" {
  var machine = Machine.new(2, batch_size: 4)
  tasks = List.filled_by(40, _ => machine.spawn_task(CoreSet.of([1])))
  _ = machine.suspend(CoreSet.of([1]))
  machine.begin_resume(CoreSet.of([1]))
  step_to(edit machine, :return_tasks)

  // These go while the resume is under way, and after its first batch.
  _ = machine.step()
  for at in 4..40 {
    if at % 10 != 0 { machine.end_task(tasks[at]) }
  }

  var arrived = List<Size>()
  while machine.step() is none { arrived.push(machine.tasks_on(1).size - 4) }
  expect arrived == [0, 1, 1, 1, 2, 2, 3, 3]
  expect machine.tasks_on(1) == tasks[..4] + [tasks[10], tasks[20], tasks[30]]
}

test "a resume doesn't move an interrupt that has lost its home, or one that never had one" {
  var machine = Machine.new(3)
  permitted = CoreSet.of([1, 2])
  interrupts = List.filled_by(3, _ => machine.add_interrupt(permitted))
  _ = machine.suspend(CoreSet.of([1]))
  expect interrupt_numbers(machine, 2) == [2, 1, 3]
  expect interrupts.map(interrupt => machine.home_of_interrupt(interrupt)) == [1, none, 1]

  machine.set_interrupt_cores(interrupts[0], permitted)
  machine.remove_interrupt(interrupts[2])
  _ = machine.add_interrupt(permitted)
  _ = machine.take_log()
  expect machine.resume(CoreSet.of([1])) == :completed and item_events(edit machine) == []
  expect interrupt_numbers(machine, 2) == [2, 1, 4] and count_homes(machine) == 0
}
