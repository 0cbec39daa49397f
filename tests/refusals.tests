import hotplug { CoreSet, Fault, Goal, Machine, Refusal }
import ./helpers { busy_machine, view }

// Makes every request that's refused while a change is under way.
fn pester(edit machine: Machine) {
  for core in -1..=3 {
    expect machine.begin(:remove, core) fails _
    expect machine.remove_core(core, Fault { stage: :move_tasks }) fails _
    expect machine.restore_core(core, Fault { stage: :return_tasks }) fails _
    expect machine.suspend(CoreSet.of([2]), Fault { stage: :move_tasks, core }) fails _
    expect machine.resume(CoreSet.of([1]), Fault { stage: :return_tasks, core }) fails _
    expect machine.begin(:remove, core, Fault { stage: :power_on }) fails :unreachable_fault
  }

  if machine.change()?.failed is not none {
    expect machine.fail_stage() fails :already_rolling_back
  }

  task = machine.tasks_on(0)[0]
  interrupt = machine.interrupts_on(0)[0]
  for permitted in [CoreSet.of([]), CoreSet.of([2, 3])] {
    expect machine.spawn_task(permitted) fails _
    expect machine.set_task_cores(task, permitted) fails _
    expect machine.add_interrupt(permitted) fails _
    expect machine.set_interrupt_cores(interrupt, permitted) fails _
  }

  expect machine.switch_task(3) fails :no_such_core(3)
  expect machine.arm_timer(3, deadline: 0) fails :no_such_core(3)
  expect machine.send_call(from: 3, to: 0) fails :no_such_core(3)
  expect machine.run_calls(3) fails :no_such_core(3)
  expect machine.mark_faulty(3) fails :no_such_core(3)
}

test "a change goes the same way whatever is refused between its steps" {
  goal = each(Goal.all)
  var machine = busy_machine()
  is_leaving = goal is :remove | :suspend
  if not is_leaving { _ = machine.remove_core(1) }
  last_stage: hotplug.Stage = if is_leaving { :power_off } else { :return_tasks }
  fault: Fault? = each(none, Fault { stage: last_stage, after_batches: 1 })
  machine.begin(goal, 1, fault)

  var undisturbed = copy machine
  while machine.change() is not none {
    pester(edit machine)
    expect machine.step() == undisturbed.step()
    expect machine.take_log() == undisturbed.take_log() and view(machine) == view(undisturbed)
  }

  expect machine.send_call(from: 2, to: 0) == undisturbed.send_call(from: 2, to: 0)
  expect machine.spawn_task(machine.all_cores) == undisturbed.spawn_task(machine.all_cores)
}

test "a core below 0 can't be changed" {
  var machine = Machine.new(2)
  expect machine.begin(each(Goal.all), -1) fails :no_such_core(-1)
}

// Returns the words that a request is refused with.
fn refusal_of(request: fn() fails Refusal) -> Text {
  request() catch refusal { return "{refusal}" }
  "it wasn't refused"
}

test "the refusals around a suspend say what's so" {
  var machine = Machine.new(8)
  expect refusal_of(() => machine.begin_suspend(CoreSet.range(0, 8)))
    == "core 7 can't go, as that would leave no core online"
  expect refusal_of(() => { _ = machine.step() }) == "no change is under way"

  machine.begin_suspend(CoreSet.range(1, 8))
  expect refusal_of(() => { _ = machine.remove_core(0) }) == "another change is already under way"
  _ = machine.finish()
  expect refusal_of(() => { _ = machine.remove_core(0) })
    == "core 0 can't go, as that would leave no core online"
}

test "every kind of change is refused in words that are true of it" {
  var machine = Machine.new(2)
  goal = each(Goal.all)
  is_leaving = goal is :remove | :suspend
  if not is_leaving { _ = machine.remove_core(1) }
  fault = Fault { stage: if is_leaving { :power_off } else { :return_tasks } }
  machine.begin(goal, 1, each(none, fault))
  while machine.change() is not none {
    for other in Goal.all {
      expect refusal_of(() => machine.begin(other, 0)) == "another change is already under way"
    }

    _ = machine.step()
  }

  expect refusal_of(() => { _ = machine.step() }) == "no change is under way"
  expect refusal_of(() => { _ = machine.finish() }) == "no change is under way"
  expect refusal_of(() => { _ = machine.fail_stage() }) == "no change is under way"

  online = machine.all_cores.iter().filter(core => machine.state_of(core) == :online)
  expect refusal_of(() => machine.begin_suspend(CoreSet.of(online)))
    == "core {online[online.size - 1]} can't go, as that would leave no core online"
}

test "a set is refused in words that name its lowest core that's in the wrong state" {
  var machine = Machine.new(4)
  _ = machine.suspend(CoreSet.of([2, 3]))
  expect refusal_of(() => { _ = machine.suspend(CoreSet.of([1, 2, 3])) })
    == "core 2 is already offline"
  expect refusal_of(() => { _ = machine.resume(CoreSet.of([0, 1, 2])) })
    == "core 0 is already online"
}

test "a fault outside its change is refused in words that name its core" {
  var machine = Machine.new(4)
  _ = machine.suspend(CoreSet.of([2, 3]))
  fault = Fault { stage: :move_tasks, core: 0 }
  expect refusal_of(() => { _ = machine.suspend(CoreSet.of([1]), fault) })
    == "the fault names core 0, which isn't in this change"
}

test "a closed core that has a whole batch of calls says so" {
  var machine = Machine.new(2, batch_size: 1)
  machine.begin(:remove, 1)
  _ = machine.step()
  _ = machine.send_call(from: 0, to: 1)
  expect refusal_of(() => { _ = machine.send_call(from: 0, to: 1) })
    == "core 1 is closed and already has a whole batch of calls"
}
