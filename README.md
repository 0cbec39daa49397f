# hotplug
A kernel state machine that removes and restores the cores of a simulated machine. It moves a core's
tasks, timers and interrupts in batches, logs where each one went, and rolls back if a stage fails.
You can make any stage fail. It uses no ports.

Add it to your program with `stet add PATH/TO/THIS/FOLDER kernel/hotplug`.

```stet
import kernel/hotplug { CoreSet, Fault, Machine }

fn main() {
  var machine = Machine.new(4)
  audio = machine.spawn_task(CoreSet.of([2]))

  // The first try is made to fail. The second moves the task to core 0, with a notice.
  if machine.remove_core(2, Fault { stage: :move_timers }) is :rolled_back(stage) {
    Console.print("{stage.name} failed, so trying again")
    _ = machine.remove_core(2)
  }

  if machine.restore_core(2) == :completed and machine.core_of_task(audio) == 2 {
    Console.print("the task is back on core 2")
  }

  for event in machine.take_log() { Console.print("{event}") }
}
```

demo/main.stet also uses the machine in the middle of a removal. Build it with
`stet build demo/main.stet -o tmp/demo`, or read what it prints in demo/expected.txt.

## Stages
| Removing a core | What happens |
|-|-|
| `stop_placements` | The core is *closed*: it still runs, but nothing new is placed on it. |
| `drain_calls` | It runs its pending cross-core calls, which the log shows as `drained`. |
| `move_tasks` | Every task but the running one goes to the permitted core that has the fewest. |
| `move_timers` | Its timers are spread over the other cores, with the same deadlines. |
| `redirect_interrupts` | Its interrupts move by the same rules as tasks. |
| `power_off` | The final pause: at most a batch of late calls run, and the running task moves. |

| Restoring a core | What happens |
|-|-|
| `power_on` | The core goes from offline to closed. |
| `allow_placements` | It's online. |
| `return_interrupts`, `return_tasks` | Whatever is displaced and permits this core moves to it. |

A task or interrupt is *displaced* when none of its permitted cores is online. It goes to another
core, and the log has a `displaced` notice, followed by `regained` once it's back.

A rollback reopens or closes the core, undoes the moves newest first (`undo_moves`), and ends with
the opposite direction's remaining stages. If nothing else happened meanwhile, every task, timer and
interrupt is where it was, in the same order. Calls that were drained stay run.

## Calls
| For | Methods of `Machine` |
|-|-|
| A machine | `new(core_count, batch_size = 32)`, `core_count`, `state_of`, `take_log` |
| A whole change | `remove_core(core, fault)`, `restore_core(core, fault)` |
| A batch at a time | `begin(goal, core, fault)`, `step`, `finish`, `change`, `fail_stage` |
| Tasks | `spawn_task`, `end_task`, `set_task_cores`, `switch_task`, `core_of_task`, `tasks_on` |
| Timers | `arm_timer`, `cancel_timer`, `fire_timers`, `core_of_timer`, `timers_on` |
| Interrupts | `add_interrupt`, `remove_interrupt`, `set_interrupt_cores`, `core_of_interrupt`, `interrupts_on` |
| Cross-core calls | `send_call`, `run_calls`, `calls_on` |

The fault is optional. `Fault { stage, after_batches }` fails that stage after so many batches, or at
its end if it has fewer. A request that can't be met fails with a `Refusal`, such as
`last_online_core`, and changes nothing. The log grows until you take it.

## Speed
bench/main.stet removes a core that has a million tasks and a million timers. On one x86-64 machine,
a move took about 40 ns with 4 cores and 75 ns with 4,096, and the final pause took under 10 µs. A
batch bounds a step's items and not its time: one that needs fresh memory can take milliseconds.
Restoring a core looks at every displaced task and interrupt, a batch at a time.

## What's proved, and what isn't
These are proved of the state machine in src/lifecycle.stet, which holds every core's state:
- Some core is always online, besides any that's being changed. So the last one can't be removed.
- Any other online core can start its removal, and any offline core its restoration, unless a change
  is already under way.
- When a change ends, its core is in the state that was asked for, or in its old state if a stage
  failed. No other core's state has changed, and no core is left closed.

That a core owns no task, timer, interrupt or call as it goes offline is checked at run time, on
every `power_off`.

The rest is only tested: that an offline core stays empty, that nothing is lost or duplicated, that
displaced tasks get a notice and return, that a rollback puts things back, that steps keep to their
batch, and that every change ends. The tests fail each stage at each batch, and follow random
histories with a plain model that learns of moves only from the log.
