import hotplug { CoreSet, Fired, Machine }
import ./helpers { busy_machine, item_events, step_to, task_numbers }

test "a removed core owns nothing, and the others share what it had" {
  var machine = busy_machine()
  calls = machine.calls_on(1)
  expect machine.remove_core(1) == :completed and machine.state_of(1) == :offline
  expect machine.tasks_on(1) == [] and machine.timers_on(1) == []
  expect machine.interrupts_on(1) == [] and machine.calls_on(1) == []

  expect task_numbers(machine, 0) == [1, 4, 7, 10, 13, 5, 11, 2]
  expect task_numbers(machine, 2) == [3, 6, 9, 12, 15, 8, 14]
  expect (machine.timers_on(0).size, machine.timers_on(2).size) == (8, 7)
  expect (machine.interrupts_on(0).size, machine.interrupts_on(2).size) == (8, 7)
  drained = machine.take_log().filter(event => event is :drained(_))
  expect drained == calls.map(call => hotplug.Event.drained(call))
}

test "any core can be removed, except the last one online" {
  last = each(0..3)
  var machine = busy_machine()
  for core in 0..3 {
    if core != last { expect machine.remove_core(core) == :completed }
  }

  expect machine.remove_core(last) fails :last_online_core(_)
  expect machine.state_of(last) == :online and machine.tasks_on(last).size == 15
}

test "a task keeps to its permitted cores while it can, and then gets a notice" {
  var machine = Machine.new(3)
  task = machine.spawn_task(CoreSet.of([1, 2]))
  _ = machine.remove_core(1)
  expect item_events(edit machine) == [:moved(:task(task), 1, 2)]
  _ = machine.remove_core(2)
  expect item_events(edit machine) == [:moved(:task(task), 2, 0), :displaced(:task(task), 0)]
}

test "nothing new is placed on a closed core" {
  var machine = Machine.new(2)
  machine.begin(:remove, 0)
  expect machine.step() is none and machine.state_of(0) == :closed
  task = machine.spawn_task(CoreSet.of([0]))
  timer = machine.arm_timer(0, deadline: 5)
  interrupt = machine.add_interrupt(machine.all_cores)
  expect machine.tasks_on(1) == [task] and machine.timers_on(1) == [timer]
  expect machine.interrupts_on(1) == [interrupt]
  expect item_events(edit machine) == [:displaced(:task(task), 1)]
}

test "each step handles one batch, and only the running task waits for the pause" {
  var machine = busy_machine(), work = List<Int>()
  machine.begin(:remove, 1)
  while machine.change() is not none {
    _ = machine.step()
    work.push(machine.take_log().count(event => event is :moved(_, _, _) | :drained(_)))
  }

  expect work == [0, 2, 2, 1, 2, 2, 2, 2, 1, 2, 2, 1, 1]
  expect machine.step() fails :no_change_under_way
}

test "up to a batch of late calls run in the pause, and none after it" {
  var machine = busy_machine()
  machine.begin(:remove, 1)
  step_to(edit machine, :power_off)
  _ = machine.take_log()
  first = machine.send_call(from: 0, to: 1)
  second = machine.send_call(from: 2, to: 1)
  expect machine.send_call(from: 0, to: 1) fails :mailbox_full(1)

  expect machine.step() == :completed
  expect machine.take_log()[..3] == [:paused(1, 2, 1), :drained(first), :drained(second)]
  expect machine.send_call(from: 0, to: 1) fails :core_offline(1)
  expect machine.send_call(from: 1, to: 0) fails :core_offline(1)
}

test "a flood of calls doesn't hold up a removal" {
  var machine = busy_machine()
  machine.begin(:remove, 1)
  expect machine.step() is none
  for _ in 0..12 {
    for _ in 0..10 {
      _ = machine.send_call(from: 0, to: 1) catch :mailbox_full(_) { break }
    }

    _ = machine.step()
  }

  expect machine.state_of(1) == :offline
}

test "a closed core still switches tasks and fires timers" {
  var machine = Machine.new(2)
  tasks = List.filled_by(2, _ => machine.spawn_task(CoreSet.of([1])))
  timer = machine.arm_timer(1, deadline: 5)
  machine.begin(:remove, 1)
  _ = machine.step()
  expect machine.switch_task(1) == tasks[1]
  expect machine.fire_timers(5) == [Fired { timer, deadline: 5, core: 1 }]

  expect machine.finish() == :completed and task_numbers(machine, 0) == [1, 2]
  log = machine.take_log()
  expect log.find(:paused(1, 0, 1)) is some(at) and log[at + 1] == :moved(:task(tasks[1]), 1, 0)
}
