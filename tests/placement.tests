import hotplug { CoreSet, Machine }
import ./helpers { task_numbers }

test "a task goes to the permitted core that has the fewest" {
  var machine = Machine.new(3)
  for _ in 0..4 { _ = machine.spawn_task(machine.all_cores) }
  picky = machine.spawn_task(CoreSet.of([0, 2]))
  expect task_numbers(machine, 0) == [1, 4]
  expect machine.core_of_task(picky) == 2
}

test "tasks take turns, until they end" {
  var machine = Machine.new(1)
  expect machine.switch_task(0) is none
  first = machine.spawn_task(machine.all_cores)
  second = machine.spawn_task(machine.all_cores)
  expect machine.switch_task(0) == second and machine.tasks_on(0) == [second, first]

  machine.end_task(second)
  expect machine.tasks_on(0) == [first] and machine.core_of_task(second) is none
  expect machine.end_task(second) fails :no_such_task
  expect machine.set_task_cores(second, machine.all_cores) fails :no_such_task
}

test "new permitted cores move a task only if they leave out its own" {
  var machine = Machine.new(3)
  task = machine.spawn_task(CoreSet.of([1]))
  machine.set_task_cores(task, machine.all_cores)
  expect machine.take_log() == []
  machine.set_task_cores(task, CoreSet.of([2]))
  expect machine.take_log() == [:moved(:task(task), 1, 2)]
}

test "interrupts are spread without regard to tasks" {
  var machine = Machine.new(2)
  _ = machine.spawn_task(machine.all_cores)
  disk = machine.add_interrupt(machine.all_cores)
  expect machine.interrupts_on(0) == [disk]
  machine.set_interrupt_cores(disk, CoreSet.of([1]))
  expect machine.core_of_interrupt(disk) == 1

  machine.remove_interrupt(disk)
  expect machine.remove_interrupt(disk) fails :no_such_interrupt
  expect machine.set_interrupt_cores(disk, machine.all_cores) fails :no_such_interrupt
}

test "a core that doesn't exist has no queue" {
  expect Machine.new(2).tasks_on(-1) fails :no_such_core(-1)
}

test "a caller can keep its own data by id" {
  var machine = Machine.new(1), names = Map<hotplug.TaskId, Text>()
  names[machine.spawn_task(machine.all_cores)] = "init"
  expect names.get(machine.tasks_on(0)[0]) == "init"
}

test "a caller can find its own task in the log, and tell which timer fired" {
  var machine = Machine.new(2)
  task = machine.spawn_task(CoreSet.of([1]))
  timer = machine.arm_timer(1, deadline: 10)
  _ = machine.remove_core(1)
  expect machine.take_log().has(:displaced(:task(task), 0))
  expect machine.fire_timers(10)[0].timer == timer
}
