// Takes a core through a removal that fails, one that succeeds, and its return.
import hotplug { CoreSet, Fault, Machine }

fn print_log(edit machine: Machine, title: Str) {
  Console.print(title)
  for event in machine.take_log() { Console.print("  {event}") }
}

fn main() {
  var machine = Machine.new(3, batch_size: 2)
  audio = machine.spawn_task(CoreSet.of([1]))
  for _ in 0..5 { _ = machine.spawn_task(machine.all_cores) }
  _ = machine.arm_timer(1, deadline: 100)
  _ = machine.add_interrupt(CoreSet.of([1, 2]))
  _ = machine.send_call(from: 0, to: 1)

  match machine.remove_core(1, Fault { stage: :move_timers, after_batches: 1 }) {
    :completed => print_log(edit machine, "Core 1 is removed")
    :rolled_back(stage) => print_log(edit machine, "A removal fails in {stage.name}")
  }

  // The machine stays in use between steps. Here a call arrives just before the final pause.
  machine.begin(:remove, 1)
  while machine.step() is none {
    if machine.change()?.stage == :power_off { _ = machine.send_call(from: 2, to: 1) }
  }

  print_log(edit machine, "The next one succeeds")

  _ = machine.restore_core(1)
  print_log(edit machine, "Core 1 returns, and so does task {audio.number}")
}
