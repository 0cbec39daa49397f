// Times a suspend and a resume of every core but one, on 4,096 cores with a million tasks.
// test/suspend.sh checks what it prints.
import hotplug { CoreSet, Machine, TaskId }

const core_count = 4096
const task_count = 1_000_000

fn queues(machine: Machine) -> List<List<TaskId>> {
  List.filled_by(core_count, core => machine.tasks_on(core))
}

fn report(edit machine: Machine, title: Str, start: MonotonicTime) {
  elapsed = Clock.monotonic() - start
  moves = machine.take_log().count(event => event is :moved(_, _, _))
  Console.print("{title}: {moves.with_commas()} moves in {elapsed}")
}

fn main() {
  var machine = Machine.new(core_count)
  for _ in 0..task_count { _ = machine.spawn_task(machine.all_cores) }
  at_first = queues(machine)
  cores = CoreSet.range(1, core_count)

  var start = Clock.monotonic()
  _ = machine.suspend(cores)
  report(edit machine, "suspend", start)

  start = Clock.monotonic()
  _ = machine.resume(cores)
  report(edit machine, "resume", start)
  if queues(machine) == at_first { Console.print("every queue is as it began") }
}
