import hotplug { CoreSet, Fault, Item, Machine }
import ./helpers { count_homes, item_events, step_to, view }

test "what's displaced is spread over the cores that resume, in one move each" {
  var machine = Machine.new(4)
  cores = CoreSet.of([2, 3])
  machine.begin_suspend(cores)
  step_to(edit machine, :drain_calls)
  expect machine.change()?.core == 2
  expect machine.state_of(2) == :closed and machine.state_of(3) == :closed

  for _ in 0..100 { _ = machine.spawn_task(cores) }
  expect view(machine).map(core => core.tasks.size) == [50, 50, 0, 0]
  expect item_events(edit machine).count(event => event is :displaced(_, _)) == 100
  expect machine.finish() == :completed and item_events(edit machine) == []
  expect count_homes(machine) == 0

  expect machine.resume(cores) == :completed
  expect item_events(edit machine).count(event => event is :moved(_, _, _)) == 100
  expect view(machine).map(core => core.tasks.size) == [0, 0, 50, 50]
}

test "any offline core can be resumed, but no online one" {
  var machine = Machine.new(4)
  _ = machine.remove_core(3)
  _ = machine.take_log()
  before = view(machine)
  expect machine.resume(CoreSet.of([])) fails :no_core_to_change
  expect machine.resume(CoreSet.of([2, 3])) fails :already_online(2)
  expect machine.resume(CoreSet.range(3, 1 << 50)) fails :no_such_core(1125899906842623)
  expect machine.change() is none and machine.take_log() == [] and view(machine) == before

  expect machine.resume(CoreSet.of([3])) == :completed and machine.state_of(3) == :online
}

test "a failed resume puts nothing back on a core of its own set" {
  var machine = Machine.new(3)
  _ = machine.spawn_task(CoreSet.of([0]))
  _ = machine.suspend(CoreSet.of([1, 2]))
  machine.begin_resume(CoreSet.of([1, 2]), Fault {
    stage: :return_tasks,
    after_batches: 1,
    core: 2,
  })

  while machine.state_of(1) != :online { _ = machine.step() }

  // Core 2 isn't open yet, so this is displaced onto core 1.
  task = Item.task(machine.spawn_task(CoreSet.of([2])))
  expect machine.finish() == :rolled_back(:return_tasks)
  expect item_events(edit machine).filter(event => event is :moved(_, _, _))
    == [:moved(task, 1, 2), :moved(task, 2, 0)]
}
