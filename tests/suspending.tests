import hotplug { Change, CoreSet, Event, Fault, Machine, Stage }
import ./helpers { busy_machine, eight_busy_cores, item_events, step_to, view }

test "a suspend moves everything once, and each core has its own pause" {
  var machine = eight_busy_cores()
  expect machine.suspend(CoreSet.range(1, 8)) == :completed
  log = machine.take_log()
  expect log.count(event => event is :moved(:task(_), _, 0)) == 700
  expect log.count(event => event is :moved(:interrupt(_), _, 0)) == 28
  expect log.count(event => event is :moved(_, _, _) | :displaced(_, _)) == 728
  expect log.filter(event => event is :paused(_, _, _))
    == List.filled_by(7, index => Event.paused(index + 1, 0, 1))
  for core in 1..8 { expect machine.state_of(core) == :offline }
}

test "the log shows one beginning, each core entering each stage, and one end" {
  var machine = Machine.new(4), expected: List<Event> = [:began(1, :suspend)]
  for stage in Stage.all.filter(stage => stage.goal == :remove) {
    for core in [1, 3] {
      expected.push(:entered(core, stage))
      if stage == :power_off { expected.push(:paused(core, 0, 0)) }
    }
  }

  _ = machine.suspend(CoreSet.of([3, 1]))
  expect machine.take_log() == expected + [:ended(1, :completed)]
}

test "a caller can see the set, core and stage under way, and fail that stage by hand" {
  var machine = busy_machine()
  before = view(machine)
  expect machine.changing_cores() is none
  machine.begin_suspend(CoreSet.of([0, 2]))
  step_to(edit machine, :move_timers)
  while machine.change()?.core == 0 { _ = machine.step() }
  expect machine.change() == Change { core: 2, goal: :suspend, stage: :move_timers }
  expect machine.changing_cores()?.iter().list() == [0, 2]

  expect machine.fail_stage() is none and machine.finish() == :rolled_back(:move_timers)
  expect machine.take_log().has(:failed(2, :move_timers)) and view(machine) == before
  expect machine.changing_cores() is none
}

test "a failed suspend brings back the cores that were already off" {
  var machine = eight_busy_cores()
  for core in 0..8 { _ = machine.arm_timer(core, deadline: 10) }
  call = machine.send_call(from: 0, to: 2)
  before = view(machine)

  machine.begin_suspend(CoreSet.range(1, 8), Fault { stage: :power_off, core: 5 })
  while machine.change()?.failed is none { _ = machine.step() }
  for core in 1..8 {
    expect machine.state_of(core) == if core < 5 { :offline } else { :closed }
  }

  expect machine.finish() == :rolled_back(:power_off) and view(machine) == before

  log = machine.take_log()
  expect log.filter(event => event is :failed(_, _)) == [:failed(5, :power_off)]
  expect log.filter(event => event is :drained(_)) == [:drained(call)] and machine.calls_on(2) == []
}

test "a fault's batches are counted on its own core, which is the lowest unless it names one" {
  core: Int? = each(none, 1, 2)
  after_batches = each(0..5)
  var machine = busy_machine()
  _ = machine.suspend(CoreSet.of([1, 2]), Fault { stage: :drain_calls, after_batches, core })
  left = max(5 - 2 * after_batches, 0)
  expect (machine.calls_on(1).size, machine.calls_on(2).size)
    == if core == 2 { (0, left) } else { (left, 5) }
  expect machine.take_log().has(:failed(core else 1, :drain_calls))
}

test "what was displaced during a failed suspend is spread over the cores that come back" {
  var machine = Machine.new(3)
  cores = CoreSet.of([1, 2])
  machine.begin_suspend(cores, Fault { stage: :power_off, core: 2 })
  step_to(edit machine, :drain_calls)
  tasks = List.filled_by(3, _ => machine.spawn_task(cores))
  expect machine.finish() == :rolled_back(:power_off)
  expect machine.tasks_on(1) == [tasks[0], tasks[2]] and machine.tasks_on(2) == [tasks[1]]
  expect item_events(edit machine).count(event => event is :regained(_, _)) == 3
}

test "a suspend that's refused changes and logs nothing" {
  var machine = Machine.new(4)
  for _ in 0..8 { _ = machine.spawn_task(machine.all_cores) }
  _ = machine.remove_core(3)
  _ = machine.take_log()
  before = view(machine)

  expect machine.suspend(CoreSet.of([])) fails :no_core_to_change
  expect machine.suspend(CoreSet.of([1, 4])) fails :no_such_core(4)
  expect machine.suspend(CoreSet.of([2, 3])) fails :already_offline(3)
  expect machine.suspend(CoreSet.of([0, 1, 2])) fails :last_online_core(2)
  expect machine.suspend(CoreSet.range(1, 1 << 50)) fails :no_such_core(1125899906842623)
  pair = CoreSet.of([1, 2])
  expect machine.suspend(pair, Fault { stage: :move_tasks, core: 0 }) fails :fault_outside_change(0)
  expect machine.suspend(pair, Fault { stage: :power_on }) fails :unreachable_fault
  expect machine.remove_core(1, Fault { stage: :power_off, core: 2 }) fails :fault_outside_change(2)
  expect machine.change() is none and machine.take_log() == [] and view(machine) == before
}
