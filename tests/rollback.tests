import hotplug { CoreSet, Fault, Fired, Machine, Stage }
import ./helpers { busy_machine, item_events, step_to, task_numbers, view }

test "a fault at any batch of any stage puts every queue back, in its old order" {
  stage = each(Stage.all)
  goal = stage.goal else return
  core = each(0..3)
  var machine = busy_machine()
  if goal == :restore {
    _ = machine.remove_core(core)

    // This leaves the displaced tasks at different places in their queues.
    for _ in 0..each(0..3) {
      for other in 0..3 { _ = machine.switch_task(other) }
    }
  }

  before = view(machine)
  machine.begin(goal, core, Fault { stage, after_batches: each(0..5) })
  expect machine.finish() == :rolled_back(stage)
  expect view(machine) == before

  machine.begin(goal, core)
  expect machine.finish() == :completed
}

test "so does a fault on any core of a set" {
  stage = each(Stage.all)
  goal = stage.goal else return
  cores = CoreSet.of([each(0, 1), 2])
  fault = Fault { stage, after_batches: each(0..5), core: each(cores.iter().list()) }
  var machine = busy_machine()
  if goal == :restore { _ = machine.suspend(cores) }

  before = view(machine)
  _ = machine.take_log()
  if goal == :remove {
    machine.begin_suspend(cores, fault)
  } else {
    machine.begin_resume(cores, fault)
  }

  expect machine.finish() == :rolled_back(stage) and view(machine) == before
  expect machine.take_log()
    .any(event => event is :failed(core, at) and core == fault.core and at == stage)
}

test "a fault lets its stage run as many batches as it says, if there are that many" {
  after_batches = each(0..5)
  var machine = busy_machine()
  calls = machine.calls_on(1)
  _ = machine.remove_core(1, Fault { stage: :drain_calls, after_batches })
  expect machine.calls_on(1) == calls[min(2 * after_batches, 5)..]
}

test "until its fault strikes, a change does just what it would have done without one" {
  stage = each(Stage.all)
  goal = stage.goal else return
  after_batches = each(0..5)
  var machine = busy_machine()
  if goal == :restore {
    _ = machine.remove_core(1)
    for _ in 0..3 {
      _ = machine.spawn_task(CoreSet.of([1]))
      _ = machine.add_interrupt(CoreSet.of([1]))
    }
  }

  _ = machine.take_log()
  var sound = copy machine
  sound.begin(goal, 1)
  step_to(edit sound, stage)
  for _ in 0..after_batches {
    if sound.change()?.stage == stage { _ = sound.step() }
  }

  // If the stage has ended, the last event is about what follows it.
  var expected = sound.take_log()
  if sound.change()?.stage != stage { _ = expected.pop() }
  expected.push(:failed(1, stage))

  machine.begin(goal, 1, Fault { stage, after_batches })
  _ = machine.finish()
  expect machine.take_log().first_items(expected.size) == expected
}

test "a fault that could never happen is refused" {
  var machine = Machine.new(2)
  stage: Stage = each(:return_tasks, :undo_moves)
  expect machine.remove_core(1, Fault { stage }) fails :unreachable_fault
  expect machine.change() is none
}

test "a rollback can't be made to fail" {
  var machine = busy_machine()
  expect machine.fail_stage() fails :no_change_under_way
  machine.begin(:remove, 1)
  step_to(edit machine, :move_timers)
  expect machine.fail_stage() is none
  expect machine.fail_stage() fails :already_rolling_back
  expect machine.finish() == :rolled_back(:move_timers)
}

test "a rollback respects what happened while the core was leaving" {
  var machine = Machine.new(2)
  pinned = CoreSet.of([1])
  tasks = List.filled_by(5, _ => machine.spawn_task(pinned))
  _ = machine.arm_timer(1, deadline: 10)
  machine.begin(:remove, 1)
  step_to(edit machine, :power_off)

  machine.end_task(tasks[0])
  machine.end_task(tasks[1])
  machine.set_task_cores(tasks[2], CoreSet.of([0]))
  latecomer = machine.spawn_task(pinned)
  expect machine.fire_timers(10).size == 1

  _ = machine.fail_stage()
  expect machine.finish() == :rolled_back(:power_off)
  expect machine.tasks_on(0) == [tasks[2]]
  expect machine.tasks_on(1) == [tasks[3], tasks[4], latecomer]
  expect machine.fire_timers(10) == []
}

test "a failed restore also clears out what arrived meanwhile" {
  var machine = Machine.new(2)
  _ = machine.remove_core(1)
  machine.begin(:restore, 1)
  step_to(edit machine, :return_tasks)
  task = machine.spawn_task(CoreSet.of([1]))
  timer = machine.arm_timer(1, deadline: 10)
  _ = machine.send_call(from: 0, to: 1)

  _ = machine.fail_stage()
  expect machine.finish() == :rolled_back(:return_tasks)
  expect machine.state_of(1) == :offline and machine.calls_on(1) == []
  expect item_events(edit machine)
    == [:moved(:timer(timer), 1, 0), :moved(:task(task), 1, 0), :displaced(:task(task), 0)]
}

test "a rollback leaves alone a task that moved away and came back" {
  var machine = Machine.new(3, batch_size: 1)
  tasks = List.filled_by(2, _ => machine.spawn_task(CoreSet.of([1])))
  machine.begin(:remove, 1)
  step_to(edit machine, :move_timers)
  expect machine.core_of_task(tasks[1]) == 0

  machine.set_task_cores(tasks[1], CoreSet.of([2]))
  machine.set_task_cores(tasks[1], CoreSet.of([0]))
  machine.set_task_cores(tasks[1], CoreSet.of([0, 1]))
  _ = machine.fail_stage()
  expect machine.finish() == :rolled_back(:move_timers)
  expect machine.core_of_task(tasks[1]) == 0
}

test "a move by new permitted cores doesn't keep a later change from being rolled back" {
  var machine = Machine.new(2)
  interrupt = machine.add_interrupt(CoreSet.of([0]))
  machine.set_interrupt_cores(interrupt, CoreSet.of([1]))
  machine.set_interrupt_cores(interrupt, machine.all_cores)
  expect machine.remove_core(1, Fault { stage: :power_off }) == :rolled_back(:power_off)
  expect machine.core_of_interrupt(interrupt) == 1
}

test "a timer that was armed for a closed core stays where it was put" {
  var machine = Machine.new(3)
  machine.begin(:remove, 1)
  expect machine.step() is none and machine.state_of(1) == :closed
  timer = machine.arm_timer(1, deadline: 10)

  _ = machine.fail_stage()
  expect machine.finish() == :rolled_back(:drain_calls) and item_events(edit machine) == []
  expect machine.fire_timers(10) == [Fired { timer, deadline: 10, core: 0 }]
}

test "a task goes back to the front if the one that it was behind has ended" {
  var machine = Machine.new(2)
  pinned = CoreSet.of([1])
  tasks = List.filled_by(3, _ => machine.spawn_task(pinned))
  machine.begin(:remove, 1)
  for _ in 0..3 { _ = machine.step() }
  expect task_numbers(machine, 1) == [1]

  machine.end_task(tasks[0])
  _ = machine.fail_stage()
  expect machine.step() is none and machine.state_of(1) == :online
  _ = machine.spawn_task(pinned)
  expect machine.finish() == :rolled_back(:move_timers) and task_numbers(machine, 1) == [2, 3, 4]
}
