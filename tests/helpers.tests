import hotplug { CoreSet, CoreState, Event, InterruptId, Machine, Stage, TaskId, TimerId }

// Three cores, with batches of two. Each has five tasks, timers, interrupts and calls. Its first
// and last task and interrupt permit only that core.
pub fn busy_machine() -> Machine {
  var machine = Machine.new(3, batch_size: 2)
  for round in 0..5 {
    for core in 0..3 {
      permitted = if round is 0 | 4 { CoreSet.of([core]) } else { machine.all_cores }
      _ = machine.spawn_task(permitted)
      _ = machine.add_interrupt(permitted)
      _ = machine.arm_timer(core, deadline: 100 - round)
      _ = machine.send_call(from: (core + 1) % 3, to: core)
    }
  }

  machine
}

// Eight cores, with 800 tasks and 32 interrupts that are permitted anywhere.
pub fn eight_busy_cores() -> Machine {
  var machine = Machine.new(8)
  for _ in 0..800 { _ = machine.spawn_task(machine.all_cores) }
  for _ in 0..32 { _ = machine.add_interrupt(machine.all_cores) }
  machine
}

pub fn step_to(edit machine: Machine, stage: Stage) {
  while machine.change()?.stage != stage { _ = machine.step() }
}

// These three return the numbers of what a core has, in order.
pub fn task_numbers(machine: Machine, core: Int) -> List<Int> {
  machine.tasks_on(core).map(task => task.number)
}

pub fn timer_numbers(machine: Machine, core: Int) -> List<Int> {
  machine.timers_on(core).map(timer => timer.number)
}

pub fn interrupt_numbers(machine: Machine, core: Int) -> List<Int> {
  machine.interrupts_on(core).map(interrupt => interrupt.number)
}

// Takes the log, and returns just what it says about tasks, timers and interrupts.
pub fn item_events(edit machine: Machine) -> List<Event> {
  machine.take_log().filter(event => event is :moved(_, _, _) | :displaced(_, _) | :regained(_, _))
}

pub fn count_homes(machine: Machine) -> Int {
  view(machine).flat_map(core => core.homes).count(home => home is not none)
}

pub data CoreView {
  state: CoreState,
  is_faulty: Bool,
  tasks: List<TaskId>,
  timers: List<TimerId>,
  interrupts: List<InterruptId>,
  homes: List<Int?>,  // Of its tasks, and then of its interrupts.
}

pub fn view(machine: Machine) -> List<CoreView> {
  List.filled_by(machine.core_count(), core => CoreView {
    state: machine.state_of(core),
    is_faulty: machine.is_faulty(core),
    tasks: machine.tasks_on(core),
    timers: machine.timers_on(core),
    interrupts: machine.interrupts_on(core),
    homes: machine.tasks_on(core).map(task => machine.home_of_task(task))
      + machine.interrupts_on(core).map(interrupt => machine.home_of_interrupt(interrupt)),
  })
}
