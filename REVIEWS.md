# Reviews

## 2027-01-08, at 685df76
One bug, of speed. No wrong answer, lost item or panic was found.

### What was tried
- 100,000 random histories on 2 to 10 cores, with 2.7 million whole changes, a third of them made to
  fail, and cores marked between them. A separate model, written from the tickets, predicted every
  queue of tasks or interrupts, every home, and whether a change is refused. It took from the log
  only the order in which displaced items return. The machine always agreed.
- By hand: marks and other calls between steps, the gaps that NOTES.md names, the extremes of cores,
  sets, batches and faults, and another machine's ids.
- Times on 4,096 cores with a million each of tasks, timers, interrupts and calls: failed and
  completed changes, marks, and changes to one core at a time.

### Bug: a resume that moves nothing can take time in proportion to cores times items
**Input.** A million tasks wait for the upper half of 4,096 cores, and the lower half is woken 64
cores at a time.

```stet
var machine = Machine.new(4096)
_ = machine.suspend(CoreSet.range(1, 4096))
upper: List<Size> = List.filled_by(2048, i => 2048 + i)
permitted = CoreSet.of(upper)
for _ in 0..1_000_000 { _ = machine.spawn_task(permitted) }

// Only these 32 resumes were timed.
for first in 1..2048 by 64 { _ = machine.resume(CoreSet.range(first, min(first + 64, 2048))) }
```

**The right answer** is no moves, in a few seconds. README.md says that a resume "takes time in
proportion to cores plus items, apart from that cost of placing an item". No task permits a core
that's resumed, so none is placed.

**What it did.** It made no moves, and took 258 s. With the same permitted cores written as
`CoreSet.range(2048, 4096)`, it took 4.5 s. Here is a single resume in place of the loop, again with
the upper half permitted, and no moves:

| Cores | `resume` of {1} | `resume` of {1, 2} |
|-|-|-|
| 1,024 | 0.04 s | 2.5 s |
| 4,096 | 0.04 s | 9.6 s |
| 16,384 | 0.04 s | 34 s |

A failed suspend is as slow. With those tasks displaced on 4,096 cores, a fault in `drain_calls`
took 9.5 s to roll back for {2, 3}, and 0.1 s for {1}. Neither moved anything.

### For the owner to decide
Each of these was seen. None is counted as a bug, since the notes allow it or no rule covers it.

1. **A failed suspend puts a faulty core back in service** (an open question in NOTES.md). On 4
   cores with a task each, mark core 1, and suspend {1, 2} with a fault in `power_off` on core 2.
   Between steps, core 1 is faulty and offline. After the rollback it's online and runs its task.
   The ticket says that it stays offline, so a caller that saw it go could be caught out.
2. **A resume moves work onto a core that was marked just after it opened** (also an open question).
   On the same machine with no mark, suspend {1, 2}, begin to resume them, and step until core 1 is
   online and still empty. Mark it and finish. The resume completes, and core 1 gets its task back.
3. **Another machine's id ends this machine's task.** Spawn one task on each of two machines, and
   pass the first's id to the second's `end_task`. It succeeds, and the second's own task is gone.
4. **A rollback can take a core from its running task, and log no switch.** On 2 cores, spawn tasks
   1 to 3 permitting {1}. Begin to remove core 1, fail `move_timers`, and step until it's online.
   End task 1 and spawn task 4 there, which runs. After the rollback the queue is 2, 3, 4.
5. **A failed restoration reverses the order of the next one.** On 2 cores, spawn tasks 1 to 4
   permitting {1}, and remove core 1. Restoring it gives it the queue 2, 3, 4, 1. If a restoration
   first fails after one batch of `return_tasks`, the next gives it 1, 4, 3, 2.
6. **Bringing cores back singly costs cores times displaced items,** as README.md implies. With the
   bug's input and the permitted cores as a range, 2,047 resumes of one core each took 29 s.
7. **A suspend of all 8 cores is refused with "core 7 is the last one online",** while all 8 are.

## 2027-01-08, second review, at 291964e
Two bugs, one of speed and one of memory. No wrong answer, lost item or panic was found. The code is
the same as in the review above, whose bug is still open.

### What was tried
This review looked where the first didn't, always from a project that imports the package.
- 30,000 random histories on 1 to 7 cores, taken a step at a time, with 3.6 million other calls
  made between the steps. They had faults, marks, stale ids, bad requests, tied and extreme
  deadlines, and batches from 1 to the largest Int. After each call, a separate model compared the
  answer or refusal, the log's exact text, and every queue, home, timer and pending call. It took
  from the log only which timer or displaced item moves next, and how many steps a return takes.
  The machine always agreed.
- Time and memory in long use: a ticking clock, work that passes from core to core, ten million
  items coming and going, and calls between the steps of changes to a million tasks and timers.
- `stet prove` and `stet release` of README.md's second example. Both passed, the first in 107 s.

### Bug: every `fire_timers` takes time in proportion to the cores, even if nothing is due
**Input.** 4,096 cores have 10,000 timers, and a clock runs for ten seconds in microsecond ticks.

```stet
cores = 4096
var machine = Machine.new(cores)
for i in 0..10_000 { _ = machine.arm_timer(i % cores, deadline: i * 1000) }
for now in 0..10_000_000 { _ = machine.fire_timers(now) }
```

**The right answer** is those 10,000 timers, in a second or so. The machine has no clock and can't
say when its next timer is due, so a caller has to poll it or track the deadlines itself. README.md
times machines of this size, and its Speed section names no such cost.

**What it did.** It fired them all, and took 72 s.

| Cores | 8 | 256 | 1,024 | 4,096 |
|-|-|-|-|-|
| Time | 0.2 s | 4.4 s | 19 s | 72 s |

Skipping the idle ticks isn't enough. A million timers with distinct deadlines, fired one to a call,
took 0.3 s on 8 cores, 20 s on 4,096 and 72 s on 16,384, where a single call fired them all in
0.2 s. Offline cores count too: with one core of 4,096 online and no timer, a million calls took
6 s.

### Bug: a core keeps the memory for the most timers or calls that it ever held, even when offline
**Input.** One core is awake at a time, and 100,000 timers pass from each to the next.

```stet
cores = 4096
var machine = Machine.new(cores)
_ = machine.suspend(CoreSet.range(1, cores))
for i in 0..100_000 { _ = machine.arm_timer(0, deadline: i) }
for core in 1..cores {
  _ = machine.restore_core(core)
  _ = machine.remove_core(core - 1)
  _ = machine.take_log()
}
```

**The right answer** is some tens of megabytes. There are never more than 100,000 timers, the log is
taken each time, and README.md names only the log as something that grows. With tasks in place of
the timers, 1,024 cores needed under 15 MB.

**What it did.** It kept every timer, and its peak memory was 8.2 GB.

| Cores | 8 | 256 | 1,024 | 4,096 |
|-|-|-|-|-|
| Peak memory | 24 MB | 520 MB | 2.1 GB | 8.2 GB |

A million timers took 3.4 GB on just 256 cores. Nothing was run until memory gave out. Calls do the
same: sending 100,000 to each of 1,024 cores in turn, and running them before the next, took 3.2 GB.

### For the owner to decide
Each of these was seen. None is counted as a bug, since the notes allow it or no rule covers it.

1. **A rollback can put the last task of a queue ahead of the running one, on a core outside the
   change.** On 2 cores, remove core 1, and spawn tasks 1 to 4 permitting {0} and task 5 permitting
   {1}. Begin to restore core 1 with a fault after one batch of `return_tasks`, step until it
   fails, end task 4 and finish. Core 0 has 5, 1, 2, 3, though task 1 was running and never left.
2. **The comment on `send_call` says to try again after a step, but that may never succeed.** On 3
   cores with batches of 1, begin to suspend {1, 2}, step to `move_tasks`, and send core 2 a call.
   A second is refused as `mailbox_full` before each of the 8 steps left, and then as
   `core_offline`.
3. **Removing cores singly from the lowest up costs the square of their number.** Removing all but
   one of 65,536 empty cores took 2.7 s upward, and 0.05 s downward.
4. **An importer can't compare or print a `CoreSet`,** so `machine.changing_cores() == cores`
   doesn't compile. Comparing `iter().list()` works. Nor can it print an id or a `Fired` directly.
