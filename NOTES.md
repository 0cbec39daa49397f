# Notes

## Open questions
None.

## Rules that must always hold
1. An offline core owns no task, timer, interrupt or pending call.
2. Nothing is lost or duplicated, and the log shows every move.
3. The last online core can't be removed or suspended.
4. A task leaves its permitted cores only when they're all gone, with a notice, and it goes back
   when one of them returns.
5. A change is all or nothing. Whichever stage fails on whichever core, every core ends up as it
   was, and what was moved goes back, with the home that it had.
6. Nothing new is placed on a core that's leaving.
7. A step handles at most one batch. A core's final pause handles at most one batch of late calls
   and the task that's running.
8. Every change ends, whatever is done between its steps.
9. A request that's refused changes nothing.
10. A suspend or resume that completes has moved nothing twice.
11. Once a resume completes, nothing has been left away from a home in its set.
12. No restoration or resume brings a faulty core back.
13. A core is faulty only if a caller marked it, and it never loses the mark.
14. A change that's rolled back, with nothing done between its steps, makes no difference to which
    core any task or interrupt goes to later, or to its place in that queue.
15. Firing returns exactly the timers that are due, each with the core that it's on, even between
    the steps of a change or its rollback.

## Other rules
- Draining a call runs it, so a rollback doesn't put it back.
- A closed core takes calls, but refuses one while it has a whole batch pending.
- A rollback can't fail.
- An id from another machine isn't refused. It names this machine's item with the same number and
  slot, if there is one.
- The final pause is bounded in work and not in time.
- If the task that one was queued behind has left that core, a rollback puts it at the front of the
  queue, and so it runs.
- Of two cores that hold equally many, the lower number is picked. Tasks, timers and interrupts are
  each counted separately.
- A set of permitted cores may name only offline cores, and its task is then displaced at once. A
  set that's empty, or names a core that doesn't exist, is refused.
- A displaced task gets a new notice each time that it's moved, or given other permitted cores, and
  is still displaced.
- Restoring a core doesn't rebalance. Timers, and tasks that are on a core that they permit, stay.
- A closed core's timers still fire, and its tasks still take turns, until they've been moved.
- A timer that's armed for a core that isn't online goes to the online core that has the fewest.
  That isn't a move, so the log doesn't show it, and the timer stays there after a rollback.
- A call to or from an offline core is refused. One that a core sent before it left stays pending.
- A rollback leaves alone a task that new permitted cores have since moved, even away and back, or
  now keep from going back.
- A fault that names a stage which its change doesn't have is refused.
- The log's `began` and `ended` name the lowest core of a set.
- A rollback takes a set's cores lowest first, and reverses a stage only on those that finished it.
  It enters `undo_moves` once, on the lowest.
- A failed resume doesn't put an item back on a core of its own set, since that core is leaving.
  Such an item was placed there between steps, and is moved off like any other that was.
- A set that's refused is blamed on its highest missing core, or its lowest that's in the wrong
  state. A suspend of every online core is blamed on the highest.
- A failed suspend takes back the homes that it gave when its rollback ends, and not move by move.
- A resume moves the displaced items that have no home in its set after all that do have one, in the
  turn of its highest core, so those batches count on that core.
- A core of a suspend is online, and takes placements, until its own turn to close. Nothing is moved
  before all have closed.
- A suspend gives homes on a faulty core as on any other, and they last until that core's final
  pause ends.
- A failed suspend brings back a faulty core that it had already turned off. The core keeps its
  mark, and stays off once a change to it completes.
- If a core is marked while it's being restored or resumed, and is still offline or closed, its next
  turn fails and the whole change rolls back. If it's already online, the change goes on.
- A rollback doesn't give back a home on a core that was marked during the change.
- Displaced items return in the order that they became displaced, unless a resume brings them home.
  What's done between the steps of a change can alter that order, even if it's then rolled back.
