import hotplug { CoreSet, Event, Fault, Item, Machine }
import ./helpers { count_homes, eight_busy_cores, item_events, step_to, view }

test "a resume brings everything home, in its old order" {
  var machine = eight_busy_cores()
  at_first = view(machine)
  _ = machine.suspend(CoreSet.range(1, 8))
  expect item_events(edit machine).size == 728 and count_homes(machine) == 728

  expect machine.resume(CoreSet.range(1, 8)) == :completed
  events = item_events(edit machine)
  expect events.size == 728 and events.all(event => event is :moved(_, 0, _))
  expect view(machine) == at_first and count_homes(machine) == 0
}

test "a task regains its preference on one core, and goes home when its own resumes" {
  var machine = Machine.new(4)
  cores = CoreSet.of([2, 3])
  [a, b, c] = List.filled_by(3, _ => machine.spawn_task(cores)) else panic("there are three")
  expect machine.tasks_on(2) == [a, c] and machine.tasks_on(3) == [b]

  _ = machine.suspend(cores)
  expect item_events(edit machine) == [
    :moved(:task(c), 2, 0),
    :displaced(:task(c), 0),
    :moved(:task(a), 2, 1),
    :displaced(:task(a), 1),
    :moved(:task(b), 3, 0),
    :displaced(:task(b), 0),
  ]

  _ = machine.resume(CoreSet.of([3]))
  expect item_events(edit machine).filter(event => event is not :moved(_, _, _))
    == [b, c, a].map(task => Event.regained(:task(task), 3))
  expect [a, b, c].map(task => machine.home_of_task(task)) == [2, none, 2]

  _ = machine.resume(CoreSet.of([2]))
  expect machine.tasks_on(2) == [a, c] and machine.tasks_on(3) == [b]
}

test "a failed resume leaves every queue and home as it was, for the next one" {
  var machine = eight_busy_cores()
  cores = CoreSet.range(1, 8)
  at_first = view(machine)
  _ = machine.suspend(cores)
  suspended = view(machine)
  _ = machine.take_log()

  fault = Fault { stage: :return_tasks, after_batches: 1, core: 4 }
  expect machine.resume(cores, fault) == :rolled_back(:return_tasks) and view(machine) == suspended
  expect item_events(edit machine).count(event => event is :moved(:task(_), 0, 4)) == 32

  expect machine.resume(cores) == :completed and view(machine) == at_first
  expect item_events(edit machine).size == 728
}

test "the task that was running at the pause comes home first, and timers stay away" {
  var machine = Machine.new(2)
  tasks = List.filled_by(4, _ => machine.spawn_task(CoreSet.of([1])))
  timer = machine.arm_timer(1, deadline: 10)
  machine.begin_suspend(CoreSet.of([1]))
  step_to(edit machine, :move_tasks)
  _ = machine.switch_task(1)
  _ = machine.finish()

  _ = machine.resume(CoreSet.of([1]))
  expect machine.tasks_on(1) == tasks[1..] + [tasks[0]] and machine.core_of_timer(timer) == 0
}

test "what has no home is placed after what has, on the core that then has the fewest" {
  var machine = Machine.new(3)
  cores = CoreSet.of([1, 2])
  homed = [1, 1, 2].map(core => machine.spawn_task(CoreSet.of([core])))
  _ = machine.suspend(cores)
  homeless = machine.spawn_task(cores)
  _ = machine.resume(cores)
  expect machine.tasks_on(1) == homed[..2] and machine.tasks_on(2) == [homed[2], homeless]
}

test "what's displaced is spread over the cores that resume, in one move each" {
  var machine = Machine.new(4)
  cores = CoreSet.of([2, 3])
  machine.begin_suspend(cores)
  step_to(edit machine, :drain_calls)
  expect machine.change()?.core == 2
  expect machine.state_of(2) == :closed and machine.state_of(3) == :closed

  for _ in 0..100 { _ = machine.spawn_task(cores) }
  expect view(machine).map(core => core.tasks.size) == [50, 50, 0, 0]
  expect item_events(edit machine).count(event => event is :displaced(_, _)) == 100
  expect machine.finish() == :completed and item_events(edit machine) == []
  expect count_homes(machine) == 0

  expect machine.resume(cores) == :completed
  expect item_events(edit machine).count(event => event is :moved(_, _, _)) == 100
  expect view(machine).map(core => core.tasks.size) == [0, 0, 50, 50]
}

test "any offline core can be resumed, but no online one" {
  var machine = Machine.new(4)
  _ = machine.remove_core(3)
  _ = machine.take_log()
  before = view(machine)
  expect machine.resume(CoreSet.of([])) fails :no_core_to_change
  expect machine.resume(CoreSet.of([2, 3])) fails :already_online(2)
  expect machine.resume(CoreSet.range(3, 1 << 50)) fails :no_such_core(1125899906842623)
  expect machine.change() is none and machine.take_log() == [] and view(machine) == before

  expect machine.resume(CoreSet.of([3])) == :completed and machine.state_of(3) == :online
}

test "a failed resume puts nothing back on a core of its own set" {
  var machine = Machine.new(3)
  _ = machine.spawn_task(CoreSet.of([0]))
  _ = machine.suspend(CoreSet.of([1, 2]))
  machine.begin_resume(CoreSet.of([1, 2]), Fault {
    stage: :return_tasks,
    after_batches: 1,
    core: 2,
  })

  while machine.state_of(1) != :online { _ = machine.step() }

  // Core 2 isn't open yet, so this is displaced onto core 1.
  task = Item.task(machine.spawn_task(CoreSet.of([2])))
  expect machine.finish() == :rolled_back(:return_tasks)
  expect item_events(edit machine).filter(event => event is :moved(_, _, _))
    == [:moved(task, 1, 2), :moved(task, 2, 0)]
}

test "what stays displaced is looked at once, however many cores resume" {
  var machine = Machine.new(102, batch_size: 1)
  cores = CoreSet.range(1, 101)
  _ = machine.suspend(CoreSet.range(1, 102))
  for _ in 0..1000 { _ = machine.spawn_task(CoreSet.of([101])) }
  _ = machine.take_log()

  machine.begin_resume(cores)
  var steps = 1
  while machine.step() is none { steps += 1 }
  expect steps <= 4 * 100 + 1000 and item_events(edit machine) == []
}
