// Times fire_timers as a clock ticks. test/ticks.sh checks what it prints.
import hotplug { Fired, Machine }

const core_count = 4096

// Timers are spread over the cores, `gap` ticks apart, and the clock runs until all have fired.
fn time_clock(timer_count: Size, gap: Int, limit: Duration) {
  var machine = Machine.new(core_count)
  timers = List.filled_by(timer_count, at => machine.arm_timer(at % core_count, deadline: at * gap))

  var right = 0, wrong = 0
  start = Clock.monotonic()
  for now in 0..timer_count * gap {
    for fired in machine.fire_timers(now) {
      expected = Fired { timer: timers[now / gap], deadline: now, core: now / gap % core_count }
      if fired == expected { right += 1 } else { wrong += 1 }
    }
  }

  elapsed = Clock.monotonic() - start
  verdict = if right == timer_count and wrong == 0 and elapsed < limit { "ok" } else { "FAILED" }
  Console.print("{verdict}: {right.with_commas()} timers fired on time, in {elapsed}")
}

fn main() {
  time_clock(10_000, gap: 1000, limit: 2s)
  time_clock(1_000_000, gap: 1, limit: 3s)
}
