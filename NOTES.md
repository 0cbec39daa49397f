# Notes

## Rules that must always hold
1. An offline core owns no task, timer, interrupt or pending call, and nothing new is placed on a
   core that's leaving.
2. Nothing is lost or duplicated, and the log shows every move.
3. The last online core can't be removed or suspended.
4. A task leaves its permitted cores only when they're all gone, with a notice, and it goes back
   when one of them returns.
5. A change is all or nothing. Whichever stage fails on whichever core, every core ends up as it
   was, and what was moved goes back, with the home that it had. If nothing was done between its
   steps, it makes no difference to which core any task or interrupt goes to later, or to its place
   in that queue.
6. A step handles at most one batch. A core's final pause handles at most one batch of late calls
   and the task that's running.
7. Every change ends, whatever is done between its steps.
8. A request that's refused changes nothing.
9. A suspend or resume that completes has moved nothing twice, and such a resume has left nothing
   away from a home in its set.
10. A core is faulty only if a caller marked it. It never loses the mark, and no restoration or
    resume brings it back.
11. Firing returns exactly the timers that are due, each with the core that it's on, even between
    the steps of a change or its rollback.

## Other rules
README.md gives the rest.

### Placing work
- Of two cores that hold equally many, the lower number is picked. Tasks, timers and interrupts are
  each counted separately.
- A set of permitted cores may name only offline cores, and its task is then displaced at once.
- A timer that's armed for a core that isn't online goes to the online core that has the fewest.
  That isn't a move, so the log doesn't show it, and the timer stays there after a rollback.
- A closed core's timers still fire, and its tasks still take turns, until they've been moved.
- Displaced items return in the order that they became displaced, unless a resume brings them home.
  What's done between the steps of a change can alter that order, even if it's then rolled back.
- A resume moves the displaced items that have no home in its set in the turn of its highest core,
  so those batches count on that core.

### Refusals
- A call is refused if it's to or from an offline core, or to a closed core that has a whole batch
  pending. One that a core sent before it left stays pending.
- A set of cores is refused if it's empty, or names a core that doesn't exist. The refusal names its
  highest missing core, or in a change, its lowest that's in the wrong state. A suspend of every
  online core is blamed on the highest.
- An id from another machine isn't refused. It names this machine's item with the same number and
  slot, if there is one.

### Rollbacks
- A rollback can't fail. It takes a set's cores lowest first, and reverses a stage only on those
  that finished it. It enters `undo_moves` once, on the lowest.
- If the task that one was queued behind has left that core, a rollback puts it at the front of the
  queue, and so it runs.
- A rollback leaves alone a task that new permitted cores have since moved, even away and back, or
  now keep from going back.
- A failed resume doesn't put an item back on a core of its own set, since that core is leaving.
  Such an item was placed there between steps, and is moved off like any other that was.
- A failed suspend takes back the homes that it gave when its rollback ends, and not move by move.
  No rollback gives back a home on a core that was marked during the change.
