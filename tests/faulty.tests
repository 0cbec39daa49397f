import hotplug { CoreSet, Event, Fault, Machine }
import ./helpers { busy_machine, step_to, view }

test "a mark is logged once, and is on just that core" {
  var machine = Machine.new(4)
  _ = machine.remove_core(2)
  _ = machine.take_log()
  machine.mark_faulty(2)
  expect machine.take_log() == [:marked_faulty(2)]
  expect "{Event.marked_faulty(2)}" == "core 2: marked as faulty"
  marked = view(machine)
  expect marked.map(core => core.is_faulty) == [false, false, true, false]

  machine.mark_faulty(2)
  expect machine.restore_core(2) fails :core_faulty(2)
  for missing in [4, -1] {
    expect machine.mark_faulty(missing) fails :no_such_core(named) and named == missing
    expect machine.is_faulty(missing) fails :no_such_core(named) and named == missing
  }

  expect machine.take_log() == [] and view(machine) == marked and machine.change() is none
}

test "a faulty core takes placements until it's removed" {
  var machine = Machine.new(4)
  machine.mark_faulty(1)
  tasks = List.filled_by(4, _ => machine.spawn_task(machine.all_cores))
  expect tasks.map(task => machine.core_of_task(task)) == [0, 1, 2, 3]
  expect machine.restore_core(1) fails :already_online(1)

  expect machine.remove_core(1) == :completed and machine.core_of_task(tasks[1]) == 0
  expect machine.restore_core(1) fails :core_faulty(1)
}

test "marking a busy core changes nothing else" {
  var machine = busy_machine()
  var expected = view(machine)
  expected[1].is_faulty = true
  machine.mark_faulty(1)
  expect view(machine) == expected and machine.calls_on(1).size == 5
  expect machine.take_log() == [:marked_faulty(1)]
}

test "every way of bringing back a faulty core is refused, and names the lowest" {
  var machine = Machine.new(5)
  cores = CoreSet.range(2, 5)
  _ = machine.suspend(CoreSet.range(1, 5))
  for core in [4, 3, 1] { machine.mark_faulty(core) }
  _ = machine.take_log()
  before = view(machine)

  expect machine.resume(cores) fails :core_faulty(3)
  expect machine.begin_resume(cores, Fault { stage: :power_on }) fails :core_faulty(3)
  expect machine.begin(:restore, 4) fails :core_faulty(4)
  expect machine.begin(:resume, 4) fails :core_faulty(4)
  expect machine.change() is none and machine.take_log() == [] and view(machine) == before
  expect "{hotplug.Refusal.core_faulty(3)}" == "core 3 is faulty"
}

test "any other refusal comes before a faulty core's" {
  var machine = Machine.new(4)
  _ = machine.remove_core(1)
  machine.mark_faulty(1)
  expect machine.resume(CoreSet.of([1, 2])) fails :already_online(2)
  expect machine.resume(CoreSet.of([1, 4])) fails :no_such_core(4)
  expect machine.restore_core(1, Fault { stage: :power_off }) fails :unreachable_fault
  expect machine.restore_core(1, Fault { stage: :power_on, core: 2 }) fails :fault_outside_change(2)
  expect machine.remove_core(1) fails :already_offline(1)
  expect machine.send_call(from: 0, to: 1) fails :core_offline(1)
  machine.begin(:remove, 2)
  expect machine.restore_core(1) fails :change_under_way
}

test "a restoration fails if its core is marked before it's online" {
  stage: hotplug.Stage = each(:power_on, :allow_placements)
  var machine = busy_machine()
  _ = machine.remove_core(1)
  machine.begin(:restore, 1, each(none, Fault { stage: :return_tasks }))
  step_to(edit machine, stage)
  _ = machine.take_log()
  machine.mark_faulty(1)
  expect machine.take_log() == [:marked_faulty(1)]

  expect machine.finish() == :rolled_back(stage) and machine.state_of(1) == :offline
  expect machine.take_log()[0] == :failed(1, stage)
}

test "whenever a core of a resume is marked, it ends up online only if it already was" {
  var machine = busy_machine()
  cores = CoreSet.of([1, 2])
  _ = machine.suspend(cores)
  machine.begin_resume(cores)
  for _ in 0..each(0..20) {
    if machine.step() is not none { return }
  }

  var unmarked = copy machine
  core = each(1, 2)
  state = machine.state_of(core)
  machine.mark_faulty(core)
  if state == :online {
    expect machine.finish() == :completed and unmarked.finish() == :completed
    unmarked.mark_faulty(core)
    expect view(machine) == view(unmarked)
    return
  }

  var outcome: hotplug.Outcome? = none
  while outcome is none {
    outcome = machine.step()
    expect machine.state_of(core) == state or machine.state_of(core) == :offline
  }

  expect outcome == :rolled_back(if state == :offline { :power_on } else { :allow_placements })
  expect view(machine).map(each => each.state) == [:online, :offline, :offline]
}

test "a failed suspend leaves a faulty core as it was, even one that had gone offline" {
  var machine = busy_machine()
  machine.mark_faulty(1)
  before = view(machine)
  machine.begin_suspend(CoreSet.of([1, 2]), Fault { stage: :power_off, core: 2 })
  while machine.state_of(1) != :offline { _ = machine.step() }
  expect machine.finish() == :rolled_back(:power_off) and view(machine) == before
}
