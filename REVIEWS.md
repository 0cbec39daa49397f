# Reviews

## 2027-01-08, at 685df76
One bug, of speed. No wrong answer, lost item or panic was found.

### What was tried
- 100,000 random histories on 2 to 10 cores, with 2.7 million whole changes, a third of them made to
  fail, and cores marked between them. A separate model, written from the tickets, predicted every
  queue of tasks or interrupts, every home, and whether a change is refused. It took from the log
  only the order in which displaced items return. The machine always agreed.
- By hand: marks and other calls between steps, the gaps that NOTES.md names, the extremes of cores,
  sets, batches and faults, and another machine's ids.
- Times on 4,096 cores with a million each of tasks, timers, interrupts and calls: failed and
  completed changes, marks, and changes to one core at a time.

### Bug: a resume that moves nothing can take time in proportion to cores times items
**Input.** A million tasks wait for the upper half of 4,096 cores, and the lower half is woken 64
cores at a time.

```stet
var machine = Machine.new(4096)
_ = machine.suspend(CoreSet.range(1, 4096))
upper: List<Size> = List.filled_by(2048, i => 2048 + i)
permitted = CoreSet.of(upper)
for _ in 0..1_000_000 { _ = machine.spawn_task(permitted) }

// Only these 32 resumes were timed.
for first in 1..2048 by 64 { _ = machine.resume(CoreSet.range(first, min(first + 64, 2048))) }
```

**The right answer** is no moves, in a few seconds. README.md says that a resume "takes time in
proportion to cores plus items, apart from that cost of placing an item". No task permits a core
that's resumed, so none is placed.

**What it did.** It made no moves, and took 258 s. With the same permitted cores written as
`CoreSet.range(2048, 4096)`, it took 4.5 s. Here is a single resume in place of the loop, again with
the upper half permitted, and no moves:

| Cores | `resume` of {1} | `resume` of {1, 2} |
|-|-|-|
| 1,024 | 0.04 s | 2.5 s |
| 4,096 | 0.04 s | 9.6 s |
| 16,384 | 0.04 s | 34 s |

A failed suspend is as slow. With those tasks displaced on 4,096 cores, a fault in `drain_calls`
took 9.5 s to roll back for {2, 3}, and 0.1 s for {1}. Neither moved anything.

### For the owner to decide
Each of these was seen. None is counted as a bug, since the notes allow it or no rule covers it.

1. **A failed suspend puts a faulty core back in service** (an open question in NOTES.md). On 4
   cores with a task each, mark core 1, and suspend {1, 2} with a fault in `power_off` on core 2.
   Between steps, core 1 is faulty and offline. After the rollback it's online and runs its task.
   The ticket says that it stays offline, so a caller that saw it go could be caught out.
2. **A resume moves work onto a core that was marked just after it opened** (also an open question).
   On the same machine with no mark, suspend {1, 2}, begin to resume them, and step until core 1 is
   online and still empty. Mark it and finish. The resume completes, and core 1 gets its task back.
3. **Another machine's id ends this machine's task.** Spawn one task on each of two machines, and
   pass the first's id to the second's `end_task`. It succeeds, and the second's own task is gone.
4. **A rollback can take a core from its running task, and log no switch.** On 2 cores, spawn tasks
   1 to 3 permitting {1}. Begin to remove core 1, fail `move_timers`, and step until it's online.
   End task 1 and spawn task 4 there, which runs. After the rollback the queue is 2, 3, 4.
5. **A failed restoration reverses the order of the next one.** On 2 cores, spawn tasks 1 to 4
   permitting {1}, and remove core 1. Restoring it gives it the queue 2, 3, 4, 1. If a restoration
   first fails after one batch of `return_tasks`, the next gives it 1, 4, 3, 2.
6. **Bringing cores back singly costs cores times displaced items,** as README.md implies. With the
   bug's input and the permitted cores as a range, 2,047 resumes of one core each took 29 s.
7. **A suspend of all 8 cores is refused with "core 7 is the last one online",** while all 8 are.
