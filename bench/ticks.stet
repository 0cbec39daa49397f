// Times fire_timers as a clock ticks, and compares it and the other everyday calls on a small and a
// large machine. test/speed.sh checks what it prints.
import hotplug { CoreCount, CoreSet, Fault, Fired, Machine }

const core_count = 4096

// Timers are spread over the cores, `gap` ticks apart, and the clock runs until all have fired.
fn time_clock(timer_count: Size, gap: Int, limit: Duration) {
  var machine = Machine.new(core_count)
  timers = List.filled_by(timer_count, at => machine.arm_timer(at % core_count, deadline: at * gap))

  var right = 0, wrong = 0
  start = Clock.monotonic()
  for now in 0..timer_count * gap {
    for fired in machine.fire_timers(now) {
      expected = Fired { timer: timers[now / gap], deadline: now, core: now / gap % core_count }
      if fired == expected { right += 1 } else { wrong += 1 }
    }
  }

  elapsed = Clock.monotonic() - start
  verdict = if right == timer_count and wrong == 0 and elapsed < limit { "ok" } else { "FAILED" }
  Console.print("{verdict}: {right.with_commas()} timers fired on time, in {elapsed}")
}

type Scene = empty | busy | canceled | suspended | suspending | rolling_back

// Any timer that's left is due only at the last moment that there is.
fn machine_in(scene: Scene, cores: CoreCount) -> Machine {
  var machine = Machine.new(cores)
  if scene == :empty { return machine }
  for core in 0..cores {
    timer = machine.arm_timer(core, if scene == :canceled { 0 } else { Int.max_value() })
    if scene == :canceled { machine.cancel_timer(timer) }
  }

  if scene is :busy | :canceled { return machine }
  fault: Fault? = if scene == :rolling_back { Fault { stage: :power_off } } else { none }
  machine.begin_suspend(CoreSet.range(1, cores), fault)
  while machine.change() is some(change) {
    if scene == :suspending and change.stage == :move_timers and change.core == cores / 2 { break }
    if change.stage == :undo_moves { break }
    _ = machine.step()
  }

  machine
}

type Action = idle_tick | last_tick | fire_one | cancel_one | task | interrupt | call

fn act(edit machine: Machine, action: Action, now: Int) {
  core = now % machine.core_count()
  match action {
    :idle_tick => _ = machine.fire_timers(now)
    :last_tick => _ = machine.fire_timers(Int.max_value())
    :fire_one => {
      _ = machine.arm_timer(core, deadline: now)
      _ = machine.fire_timers(now)
    }
    :cancel_one => machine.cancel_timer(machine.arm_timer(core, deadline: now))
    :task => {
      task = machine.spawn_task(machine.all_cores)
      _ = machine.switch_task(core)
      machine.end_task(task)
    }
    :interrupt => machine.remove_interrupt(machine.add_interrupt(machine.all_cores))
    :call => {
      _ = machine.send_call(from: 0, to: 0)
      _ = machine.run_calls(0)
    }
  }
}

// It takes the best of several tries, since other programs may be running.
fn time_action(scene: Scene, action: Action, cores: CoreCount) -> Duration {
  var machine = machine_in(scene, cores), best = 1h
  for _ in 0..5 {
    start = Clock.monotonic()
    for now in 0..2000 { act(edit machine, action, now) }
    best = min(best, Clock.monotonic() - start)
  }

  best
}

// The large machine has 4,096 times the cores. The limit leaves room for their logarithm.
fn compare_sizes(scene: Scene, action: Action) {
  small = time_action(scene, action, cores: 8)
  large = time_action(scene, action, cores: 32_768)
  verdict = if large < small * 20 + 1ms { "ok" } else { "FAILED" }
  Console.print("{verdict}: {action.name} when {scene.name}: {small} if small, {large} if large")
}

fn main() {
  for scene in Scene.all {
    for action in Action.all { compare_sizes(scene, action) }
  }

  time_clock(10_000, gap: 1000, limit: 2s)
  time_clock(1_000_000, gap: 1, limit: 3s)
}
