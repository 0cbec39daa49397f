import hotplug { Event, Machine }
import ./helpers { busy_machine, view }

test "a mark is logged once, and is on just that core" {
  var machine = Machine.new(4)
  _ = machine.remove_core(2)
  _ = machine.take_log()
  machine.mark_faulty(2)
  expect machine.take_log() == [:marked_faulty(2)]
  expect "{Event.marked_faulty(2)}" == "core 2: marked as faulty"
  marked = view(machine)
  expect marked.map(core => core.is_faulty) == [false, false, true, false]

  machine.mark_faulty(2)
  for missing in [4, -1] {
    expect machine.mark_faulty(missing) fails :no_such_core(named) and named == missing
    expect machine.is_faulty(missing) fails :no_such_core(named) and named == missing
  }

  expect machine.take_log() == [] and view(machine) == marked and machine.change() is none
}

test "a faulty core takes placements until it's removed" {
  var machine = Machine.new(4)
  machine.mark_faulty(1)
  tasks = List.filled_by(4, _ => machine.spawn_task(machine.all_cores))
  expect tasks.map(task => machine.core_of_task(task)) == [0, 1, 2, 3]
  expect machine.restore_core(1) fails :already_online(1)

  expect machine.remove_core(1) == :completed and machine.core_of_task(tasks[1]) == 0
}

test "marking a busy core changes nothing else" {
  var machine = busy_machine()
  var expected = view(machine)
  expected[1].is_faulty = true
  machine.mark_faulty(1)
  expect view(machine) == expected and machine.calls_on(1).size == 5
  expect machine.take_log() == [:marked_faulty(1)]
}
