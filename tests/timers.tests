import hotplug { CoreSet, Fault, Fired, Machine }
import random
import ./helpers { timer_numbers }

test "a timer fires once, when its deadline comes" {
  var machine = Machine.new(2)
  timer = machine.arm_timer(1, deadline: 10)
  expect machine.fire_timers(9) == [] and machine.core_of_timer(timer) == 1
  expect machine.fire_timers(10) == [Fired { timer, deadline: 10, core: 1 }]
  expect machine.fire_timers(11) == [] and machine.core_of_timer(timer) is none
  expect machine.cancel_timer(timer) fails :no_such_timer
}

test "deadlines may be any Int, and a tie goes to the timer that was armed first" {
  var machine = Machine.new(2)
  _ = machine.arm_timer(1, Int.max_value())
  _ = machine.arm_timer(0, Int.max_value())
  _ = machine.arm_timer(1, Int.min_value())
  expect timer_numbers(machine, 1) == [3, 1]
  expect machine.fire_timers(Int.max_value()).map(fired => fired.timer.number) == [3, 1, 2]
}

test "the heaps agree with a plain list" (seed: u64) {
  var rng = random.new(seed), machine = Machine.new(2), pending = List<Fired>()
  for now in 0..300 {
    core = rng.below(2)
    deadline = now + rng.below(200)
    pending.push(Fired { timer: machine.arm_timer(core, deadline), deadline, core })
    if rng.below(3) == 0 {
      machine.cancel_timer(pending.remove(rng.below(pending.size)).timer)
    }

    expect machine.fire_timers(now) == pending.filter(timer => timer.deadline == now)
    pending.retain(timer => timer.deadline > now)
  }
}

test "just what's due fires, on its core, after any step of a change or its rollback" {
  var machine = Machine.new(5, batch_size: 2)
  deadlines = [Int.max_value(), 3, Int.min_value(), -1, 3, 0, 7]
  timers = List.filled_by(14, at => machine.arm_timer(at % 4 + 1, deadlines[at % 7]))
  machine.begin_suspend(CoreSet.of([1, 2, 4]), each(none, Fault { stage: :power_off, core: 2 }))
  for _ in 0..each(0..40) {
    if machine.step() is not none { break }
  }

  for now in [each(Int.min_value(), 3), 6, Int.max_value(), Int.max_value()] {
    var due = List<Fired>()
    for at, timer in timers {
      deadline = deadlines[at % 7]
      if machine.core_of_timer(timer) is some(core) and deadline <= now {
        due.push(Fired { timer, deadline, core })
      }
    }

    expect machine.fire_timers(now) == due.sorted_by(fired => fired.deadline)
    if machine.change() is not none { _ = machine.step() }
  }
}
