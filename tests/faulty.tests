import hotplug { CoreSet, Event, Fault, Machine }
import ./helpers { busy_machine, count_homes, item_events, step_to, view }

test "a mark is logged once, and is on just that core" {
  var machine = Machine.new(4)
  _ = machine.remove_core(2)
  _ = machine.take_log()
  machine.mark_faulty(2)
  expect machine.take_log() == [:marked_faulty(2)]
  expect "{Event.marked_faulty(2)}" == "core 2: marked as faulty"
  marked = view(machine)
  expect marked.map(core => core.is_faulty) == [false, false, true, false]

  machine.mark_faulty(2)
  expect machine.restore_core(2) fails :core_faulty(2)
  for missing in [4, -1] {
    expect machine.mark_faulty(missing) fails :no_such_core(named) and named == missing
    expect machine.is_faulty(missing) fails :no_such_core(named) and named == missing
  }

  expect machine.take_log() == [] and view(machine) == marked and machine.change() is none
}

test "a faulty core takes placements until it's removed" {
  var machine = Machine.new(4)
  machine.mark_faulty(1)
  tasks = List.filled_by(4, _ => machine.spawn_task(machine.all_cores))
  expect tasks.map(task => machine.core_of_task(task)) == [0, 1, 2, 3]
  expect machine.restore_core(1) fails :already_online(1)

  expect machine.remove_core(1) == :completed and machine.core_of_task(tasks[1]) == 0
  expect machine.restore_core(1) fails :core_faulty(1)
}

test "marking a busy core changes nothing else" {
  var machine = busy_machine()
  var expected = view(machine)
  expected[1].is_faulty = true
  machine.mark_faulty(1)
  expect view(machine) == expected and machine.calls_on(1).size == 5
  expect machine.take_log() == [:marked_faulty(1)]
}

test "every way of bringing back a faulty core is refused, and names the lowest" {
  var machine = Machine.new(5)
  cores = CoreSet.range(2, 5)
  _ = machine.suspend(CoreSet.range(1, 5))
  for core in [4, 3, 1] { machine.mark_faulty(core) }
  _ = machine.take_log()
  before = view(machine)

  expect machine.resume(cores) fails :core_faulty(3)
  expect machine.begin_resume(cores, Fault { stage: :power_on }) fails :core_faulty(3)
  expect machine.begin(:restore, 4) fails :core_faulty(4)
  expect machine.begin(:resume, 4) fails :core_faulty(4)
  expect machine.change() is none and machine.take_log() == [] and view(machine) == before
  expect "{hotplug.Refusal.core_faulty(3)}" == "core 3 is faulty"
}

test "any other refusal comes before a faulty core's" {
  var machine = Machine.new(4)
  _ = machine.remove_core(1)
  machine.mark_faulty(1)
  expect machine.resume(CoreSet.of([1, 2])) fails :already_online(2)
  expect machine.resume(CoreSet.of([1, 4])) fails :no_such_core(4)
  expect machine.restore_core(1, Fault { stage: :power_off }) fails :unreachable_fault
  expect machine.restore_core(1, Fault { stage: :power_on, core: 2 }) fails :fault_outside_change(2)
  expect machine.remove_core(1) fails :already_offline(1)
  expect machine.send_call(from: 0, to: 1) fails :core_offline(1)
  machine.begin(:remove, 2)
  expect machine.restore_core(1) fails :change_under_way
}

test "a restoration fails if its core is marked before it's online" {
  stage: hotplug.Stage = each(:power_on, :allow_placements)
  var machine = busy_machine()
  _ = machine.remove_core(1)
  machine.begin(:restore, 1, each(none, Fault { stage: :return_tasks }))
  step_to(edit machine, stage)
  _ = machine.take_log()
  machine.mark_faulty(1)
  expect machine.take_log() == [:marked_faulty(1)]

  expect machine.finish() == :rolled_back(stage) and machine.state_of(1) == :offline
  expect machine.take_log()[0] == :failed(1, stage)
}

test "whenever a core of a resume is marked, it ends up online only if it already was" {
  var machine = busy_machine()
  cores = CoreSet.of([1, 2])
  _ = machine.suspend(cores)
  machine.begin_resume(cores)
  for _ in 0..each(0..20) {
    if machine.step() is not none { return }
  }

  var unmarked = copy machine
  core = each(1, 2)
  state = machine.state_of(core)
  machine.mark_faulty(core)
  if state == :online {
    expect machine.finish() == :completed and unmarked.finish() == :completed
    unmarked.mark_faulty(core)
    expect view(machine) == view(unmarked)
    return
  }

  var outcome: hotplug.Outcome? = none
  while outcome is none {
    outcome = machine.step()
    expect machine.state_of(core) == state or machine.state_of(core) == :offline
  }

  expect outcome == :rolled_back(if state == :offline { :power_on } else { :allow_placements })
  expect view(machine).map(each => each.state) == [:online, :offline, :offline]
}

test "a failed suspend leaves a faulty core as it was, even one that had gone offline" {
  var machine = busy_machine()
  machine.mark_faulty(1)
  before = view(machine)
  machine.begin_suspend(CoreSet.of([1, 2]), Fault { stage: :power_off, core: 2 })
  while machine.state_of(1) != :offline { _ = machine.step() }
  expect machine.finish() == :rolled_back(:power_off) and view(machine) == before
}

test "marking a suspended core takes its homes, and the others can still resume" {
  var machine = Machine.new(8)
  for _ in 0..800 { _ = machine.spawn_task(machine.all_cores) }
  at_first = view(machine)
  _ = machine.suspend(CoreSet.range(1, 8))
  queue = machine.tasks_on(0)
  _ = machine.take_log()

  machine.mark_faulty(5)
  machine.mark_faulty(3)
  expect item_events(edit machine) == [] and machine.tasks_on(0) == queue
  expect (at_first[3].tasks + at_first[5].tasks).all(task => machine.home_of_task(task) is none)
  expect count_homes(machine) == 500

  expect machine.resume(CoreSet.range(1, 8)) fails :core_faulty(3)
  expect view(machine)[1..].all(core => core.state == :offline)

  sound: List<Size> = [1, 2, 4, 6, 7]
  expect machine.resume(CoreSet.of(sound)) == :completed
  expect item_events(edit machine).count(event => event is :moved(_, _, _)) == 500
  expect sound.all(core => machine.tasks_on(core) == at_first[core].tasks)
  expect machine.tasks_on(0).size == 300
}

test "a later suspend gives a new home to what lost its own" {
  var machine = Machine.new(3)
  [a, b, c] =
    List.filled_by(3, _ => machine.spawn_task(machine.all_cores)) else panic("there are three")
  _ = machine.suspend(CoreSet.of([0]))
  expect machine.core_of_task(a) == 1 and machine.home_of_task(a) == 0
  machine.mark_faulty(0)
  expect machine.home_of_task(a) is none

  _ = machine.suspend(CoreSet.of([1]))
  expect machine.tasks_on(2) == [c, a, b]
  expect machine.home_of_task(a) == 1 and machine.home_of_task(b) == 1
  _ = machine.resume(CoreSet.of([1]))
  expect machine.tasks_on(1) == [b, a]
}

test "a faulty core that's suspended is no home, but may still be permitted" {
  var machine = Machine.new(4)
  t = machine.spawn_task(CoreSet.of([2]))
  machine.mark_faulty(2)
  expect machine.suspend(CoreSet.of([2])) == :completed and machine.home_of_task(t) is none
  expect item_events(edit machine) == [:moved(:task(t), 2, 0), :displaced(:task(t), 0)]

  machine.set_task_cores(t, CoreSet.of([2, 3]))
  expect item_events(edit machine) == [:moved(:task(t), 0, 3), :regained(:task(t), 3)]
  u = machine.spawn_task(CoreSet.of([2]))
  expect machine.core_of_task(u) == 0 and item_events(edit machine) == [:displaced(:task(u), 0)]
}

test "whenever a core of a suspend is marked, it's a home until it's offline" {
  var machine = busy_machine()
  machine.begin_suspend(CoreSet.of([1, 2]))
  for _ in 0..each(0..28) {
    if machine.step() is not none { break }
  }

  var unmarked = copy machine
  machine.mark_faulty(1)
  loop {
    is_offline = machine.state_of(1) == :offline
    usual = view(unmarked).flat_map(core => core.homes)
    expect view(machine).flat_map(core => core.homes)
      == usual.map(home => if is_offline and home == 1 { none } else { home })
    if machine.change() is none { break }
    expect machine.step() == unmarked.step()
  }

  expect count_homes(machine) == 10 and count_homes(unmarked) == 20
}

test "a failed resume leaves no home on a core that was marked meanwhile" {
  var machine = busy_machine()
  cores = CoreSet.of([1, 2])
  core = each(1, 2)
  _ = machine.suspend(cores)
  var never_resumed = copy machine
  never_resumed.mark_faulty(core)

  machine.begin_resume(cores, Fault { stage: :return_tasks, after_batches: 9, core: 2 })
  for _ in 0..each(0..40) {
    if machine.step() is not none { return }
  }

  machine.mark_faulty(core)
  expect machine.finish() is :rolled_back(_)
  expect view(machine) == view(never_resumed) and count_homes(machine) == 10
}
