# hotplug
This package takes the cores of a simulated machine offline, and brings them back. A kernel turns a
core off to save power, or to retire one that's faulty, and first has to move that core's tasks,
timers and interrupts elsewhere without losing any.

The package does that for one core or for a set of them, in ordered stages. It moves things in
batches, logs where each one went, and rolls back if a stage fails. You can make any stage fail, to
see the rollback, and can mark a core as faulty so that it stays off. It touches no real hardware,
file or network.

It's proved that an offline core owns nothing, that nothing is lost or duplicated, and that the last
online core can't be removed. The order of each core's queues is only tested.
[The last section](#whats-proved-and-whats-only-tested) has both lists in full.

## A first example
Run these commands from this folder. They make a new project that can import the package.

```sh
package=$PWD
cd "$(mktemp -d)"
stet new . tool empty
stet add "$package" kernel/hotplug
```

Replace that project's src/main.stet with this program.

```stet
import kernel/hotplug { CoreSet, Fault, Machine }

fn main() {
  var machine = Machine.new(4)
  _ = machine.spawn_task(CoreSet.of([2]))  // This task permits only core 2.
  _ = machine.arm_timer(2, deadline: 100)

  // The first try is made to fail, and is rolled back. Its log is thrown away.
  if machine.remove_core(2, Fault { stage: :move_timers }) is :rolled_back(stage) {
    Console.print("{stage.name} failed, and core 2 is still {machine.state_of(2).name}")
    _ = machine.take_log()
  }

  _ = machine.remove_core(2)
  _ = machine.restore_core(2)
  for event in machine.take_log() { Console.print("{event}") }
}
```

Then `stet run` prints this. The task has to leave the only core that it permits, so it gets a
notice, and it goes back when that core does.

```text
move_timers failed, and core 2 is still online
core 2: asked to remove
core 2: stop_placements
core 2: drain_calls
core 2: move_tasks
core 2: move_timers
timer 1 moved from core 2 to core 0
core 2: redirect_interrupts
core 2: power_off
core 2: paused for 0 calls and 1 task
task 1 moved from core 2 to core 0
notice: task 1 is on core 0, as its permitted cores are gone
core 2: completed
core 2: asked to restore
core 2: power_on
core 2: allow_placements
core 2: return_interrupts
core 2: return_tasks
task 1 moved from core 0 to core 2
task 1 regained its preference on core 2
core 2: completed
```

The other examples below run in the same way. For one that shows a rollback's log, and uses the
machine in the middle of a removal, run `stet run demo/main.stet` from this folder.

## Stages
| Removing a core | What happens |
|-|-|
| `stop_placements` | The core is *closed*: it still runs, but nothing new is placed on it. |
| `drain_calls` | It runs its pending cross-core calls, which the log shows as `drained`. |
| `move_tasks` | Every task but the running one goes to the permitted core that has the fewest. |
| `move_timers` | Its timers are spread over the other cores, with the same deadlines. |
| `redirect_interrupts` | Its interrupts move by the same rules as tasks. |
| `power_off` | The final pause: at most a batch of late calls run, and the running task moves. |

| Restoring a core | What happens |
|-|-|
| `power_on` | The core goes from offline to closed. |
| `allow_placements` | It's online. |
| `return_interrupts`, `return_tasks` | Whatever is displaced and permits this core moves to it. |

A task or interrupt is *displaced* when none of its permitted cores is online. It goes to another
core, and the log has a `displaced` notice, followed by `regained` once it's back.

A rollback reopens or closes the core, undoes the moves newest first (`undo_moves`), and ends with
the opposite direction's remaining stages. If nothing else happened meanwhile, every task, timer and
interrupt is where it was, in the same order, and tasks and interrupts will later go just where they
would have if the change had never been tried. Calls that were drained stay run.

## Suspending and resuming
```stet
import kernel/hotplug { CoreSet, Fault, Machine }

fn main() {
  var machine = Machine.new(8)
  for _ in 0..800 { _ = machine.spawn_task(machine.all_cores) }
  spare = CoreSet.range(1, 8)
  running = machine.tasks_on(5)[0]

  // This fails after cores 1 to 4 have gone offline, and all eight end up as they were.
  _ = machine.suspend(spare, Fault { stage: :power_off, core: 5 })

  // Each of 700 tasks moves once, to core 0.
  if machine.suspend(spare) == :completed and machine.home_of_task(running) == 5 {
    Console.print("core 0 has {machine.tasks_on(0).size} tasks")
  }

  if machine.resume(spare) == :completed and machine.tasks_on(5)[0] == running {
    Console.print("core 5 is running its task again")
  }
}
```

A suspend has a removal's stages, and a resume a restoration's. Each stage is done for every core of
the set, lowest first, before the next starts, and each core has its own final pause. The log has
one `began` and one `ended`, which name the lowest core. If a stage fails on any core, the log names
both, and the whole change rolls back and leaves every home as it was.

When a suspend moves a task or interrupt off a core that it permits, that core becomes its *home*,
unless it has one. It loses its home when a resume or restoration of that core completes, when that
core is both faulty and offline, or when it's given permitted cores again. Timers have no home, and
stay where they were moved.

A resume moves whatever has its home in the set to the back of that core's queue: first the task
that was running at the pause, and then the rest in the order that they left. After that, any other
displaced item that permits a core of the set goes to its permitted core that has the fewest.
Nothing else moves. Any offline core that isn't faulty can be resumed, however it left.

## Faulty cores
```stet
import kernel/hotplug { CoreSet, Machine }

fn main() {
  var machine = Machine.new(8)
  machine.mark_faulty(3)
  _ = machine.suspend(CoreSet.range(1, 8))

  // This prints "core 3 is faulty", and all seven stay offline.
  _ = machine.resume(CoreSet.range(1, 8)) catch refusal { Console.print("{refusal}") }
  _ = machine.resume(CoreSet.of([1, 2, 4, 5, 6, 7]))
}
```

`mark_faulty` marks a core for good, whether it's online or not, and `is_faulty` asks. The log shows
`marked_faulty` once, and marking that core again does nothing. Marking moves nothing and turns
nothing off, so a faulty core works and takes placements until it's removed or suspended.

Once it's offline, restoring it is refused with `core_faulty`, and so is the whole of a resume that
names it. That names the lowest such core, and is given only if no other refusal applies. The core
is then no item's home, so a later suspend can give those items new ones. A set of permitted cores
may still name it.

A core can be marked between the steps of a change:
- If it's being restored or resumed, and isn't online yet, its next turn fails (`power_on` or
  `allow_placements`), and the whole change rolls back. If it's already online, the change goes on.
- A removal or suspend that fails still leaves all its cores online, whenever they were marked. So
  its rollback turns a faulty core back on, if that same suspend had turned it off.

## Calls
| For | Methods of `Machine` |
|-|-|
| A machine | `new(core_count, batch_size = 32)`, `core_count`, `state_of`, `take_log` |
| A whole change | `remove_core(core, fault)`, `restore_core(core, fault)`, `suspend(cores, fault)`, `resume(cores, fault)` |
| A batch at a time | `begin(goal, core, fault)`, `begin_suspend(cores, fault)`, `begin_resume(cores, fault)`, `step`, `finish`, `fail_stage` |
| What's under way | `change` for the goal, core and stage, `changing_cores` for the set |
| Faulty cores | `mark_faulty(core)`, `is_faulty(core)` |
| Tasks | `spawn_task`, `end_task`, `set_task_cores`, `switch_task`, `core_of_task`, `home_of_task`, `tasks_on` |
| Timers | `arm_timer`, `cancel_timer`, `fire_timers`, `core_of_timer`, `timers_on` |
| Interrupts | `add_interrupt`, `remove_interrupt`, `set_interrupt_cores`, `core_of_interrupt`, `home_of_interrupt`, `interrupts_on` |
| Cross-core calls | `send_call`, `run_calls`, `calls_on` |

The fault is optional. `Fault { stage, after_batches, core }` fails that stage after so many batches
on that core, or at its end there if it has fewer. Without a core, it strikes the lowest. Only one
change can be under way at a time. A request that can't be met fails with a `Refusal`, such as
`last_online_core`, and changes nothing. The log grows until you take it. You can compare ids and
key a Map by them, but use an id only with the machine that gave it out.

## Speed
The times here are from one x86-64 machine.

**Moving.** bench/main.stet removes a core that has a million tasks and a million timers. A move
took about 80 ns with 4 cores and 150 ns with 4,096, and the final pause took under 10 µs. A batch
bounds a step's items and not its time: one that needs fresh memory, or gives some back, can take
milliseconds, even if it's the pause. Restoring a core looks at every displaced task and interrupt,
a batch at a time.

A suspend or resume takes time in proportion to cores plus items, and so does its rollback.
bench/suspend.stet suspends 4,095 of 4,096 cores that have a million tasks, and resumes them. Each
way makes 999,755 moves, and took about 0.3 s. A resume looks once at each displaced item, which
took 15 to 50 ns, and once at each that was given a home in its set, even if it has since lost that
or ended. Beginning and ending a change each visit every core of its set. Marking a core visits no
item. A list of cores costs the same as a range that has the same cores.

Two things cost more than that:
- **Placing or moving an item that doesn't permit the core that has the fewest** looks at each core
  that it does permit. For 2,048 of them, that took 0.2 µs if they were next to each other, and 8 µs
  if none were.
- **A scattered set of permitted cores in a resume of scattered cores,** or in the rollback of a
  suspend of them. *Scattered* means in more than four runs of adjacent cores. Comparing the two
  takes time in proportion to their runs, which was 12 µs for alternate cores of 4,096. That's done
  once for all the displaced items that share a `CoreSet`, but sets that were made separately can
  cost it for each item, even if they're equal. So make a set once, and reuse it.

**Firing timers.** A call of `fire_timers` with nothing due takes the same time on any machine,
about 10 ns. Otherwise each timer that fires takes time in proportion to the logarithm of the timers
and the cores. On 4,096 cores, bench/ticks.stet runs ten million ticks with 10,000 timers in 0.1 s,
and fires a million timers, one to a tick, in 0.7 s.

**Memory.** Apart from the log, memory follows the number of cores plus the most that the whole
machine has held at once, counting items, their sets of permitted cores, and calls. A core gives up
its spare room as work leaves it, so now and then ending or firing an item copies what the core
still has. bench/memory.stet passes 100,000 timers along 256 cores in 14 MB.

## What's proved, and what's only tested
These are proved of `Machine`, down through its queues, heaps and counts, whatever you call between
the steps. An *item* is a task, a timer or an interrupt, and a *change* is a removal, restoration,
suspend or resume.

- **An offline core owns nothing:** no item and no pending call.
- **Nothing is lost or duplicated.** Each item is listed once, on one core. It comes, goes, or
  changes its permitted cores only by the call that asks for that, and a timer keeps its deadline.
  `fire_timers` returns exactly the timers that are due. A pending call stays in its place in line
  until `run_calls` returns it or the log shows it drained, once.
- **The last online core can't be removed or suspended.**
- **Other changes are accepted.** Online cores can go if another stays online, and offline cores can
  come back if none of them is faulty. But a change is refused if its set is empty, another is under
  way, or its fault names a stage or core that it doesn't have.
- **No restoration or resume brings a faulty core back.** One that names it is refused. If the
  core is marked during one, it comes no nearer to being online, though it may be online already.
  A failed suspend *can* bring one back, since its rollback turns all its cores on again.
- **A core is faulty only if it was marked, and never loses the mark.** Its first marking logs one
  event, and a second changes nothing. Neither moves an item or changes a core's state.
- **Items are placed and moved only onto online cores,** and onto a core that they don't permit only
  if none that they permit is online.
- **What's displaced has a notice, and returns.** Its latest notice names the core that it's on, and
  it gets a new one if it's given other permitted cores and is still displaced. Once a change or its
  rollback has ended with a core online, nothing that permits it is displaced.
- **The log shows every move.** If you know where each item was created, the log tells you where it
  is now, and each `moved` event starts where the last one left it.
- **A change completes unless a stage is made to fail, or would bring back a faulty core.** If that
  happens, it's rolled back, and its outcome names the stage. No core outside its set changes state.
- **A change that completes has done every stage, in order,** on each of its cores, lowest first.
- **A rollback restores the state of every core, and puts each item back on its old core, with its
  old home.** That doesn't cover an item that was created during the change, or had its permitted
  cores set then, even to the same ones. Nor does it cover a home on a core that was marked then.
- **A change that completes has moved nothing twice.** It moves an item only to get it off a leaving
  core, to return it to a core that it permits if it's displaced, or to bring it home in a resume.
- **Homes are given and lost just as described above.** A home is a core that its item permits, and
  between changes it's offline. It's never both faulty and offline.
- **Once a resume completes, each item whose home was in the set is on that core,** unless it lost
  that home during the resume.
- **A step keeps to its batch.** It logs at most a batch of moves or of drained calls, and the final
  pause at most a batch of calls and one move. The batch size never changes.
- **Every change ends.** Each step brings it nearer its end, and no call in between sets it back.
- **No method of `Machine` panics** on arguments that fit their types, short of about 2^32 items of
  one kind at once, or 2^63 items or calls in all.
- **A request that's refused changes nothing,** and a valid one is never refused.
- **A `CoreSet` has just the cores that it was made from,** and `all_cores` has every core.

The proofs assume that memory doesn't run out, and that std works as it says.

These are only tested:
- A core's queues are in the right order, even after a rollback or a resume, and it's the running
  task that waits for the pause. Timers are listed and fired in order.
- A change that was rolled back makes no difference to where tasks and interrupts go later.
- Work goes to the core that has the fewest. A rollback, or new permitted cores, move nothing
  without need.
- A timer is armed on the core that you name, if that's online.
- A rollback treats an item that was created, or had its permitted cores set, meanwhile as NOTES.md
  says.
- A fault strikes at the core and batch that it names. A refused request gets the right `Refusal`,
  in the right words, and an id is never reused.
- The log's other events, such as `entered`, `paused`, `failed` and `ended`, are right.
- `CoreSet.iter` yields a set's cores in rising order.
- Time and memory grow as described above. The scripts in test/ run the programs in bench/ that
  measure suspends, resumes, ticks and memory, and a test counts a resume's steps.

The tests fail each stage at each batch on each core of a set, and make refused requests between the
steps. They also follow random histories on up to 135 cores with a plain model, which learns of
moves from the log and compares every queue, in order, and every home after each action. Some of
those histories, on up to 8 cores, mark cores as they go. Others run on two machines, of which
one also suffers failed changes, and the two have to stay the same.
test/importer.sh runs them again, with the examples above, from a project that imports the package.

To check all this, run `stet prove --thorough` and `stet test --thorough --scripts` from this
folder. `stet prove --list-claims` lists the claims. A program that imports the package proves some
of them again, which can make its first `stet prove` take two or three minutes.
