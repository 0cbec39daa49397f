# Notes

## Open questions
- **Does draining a call run it or move it?** It runs it. A cross-core call asks one particular
  core to do something, so no other can stand in. A rollback therefore doesn't put drained calls
  back, which would run them twice.
- **May a core be called while it's leaving?** Yes, since it runs a task until the final pause. But
  it refuses a call while it has a whole batch pending, or a busy sender could hold off the removal
  for ever, or make the pause long.
- **Can a rollback fail too?** No. It always runs to its end.
- **Should a machine refuse an id that came from another machine?** It can't tell, so it takes the
  id for its own item with the same number and slot, if it has one, and `end_task` would end that.
  Refusing would need each machine to have a name, from its caller or from a source of randomness.
- **Does the final pause have to be short in time, or just in work?** Just in work. It adds to the
  log and to the record of moves, so it can wait some milliseconds for fresh memory. A bound on its
  time would need that memory to be set aside and touched before the pause.
- **May a rollback unseat a running task?** Yes. If the task that one was queued behind is no longer
  on that core, it goes back to the front of its queue, and so runs. It could go second instead.

## Rules that must always hold
1. An offline core owns no task, timer, interrupt or pending call.
2. Nothing is lost or duplicated, and the log shows every move.
3. The last online core can't be removed.
4. A task leaves its permitted cores only when they're all gone, with a notice, and it goes back
   when one of them returns.
5. Whichever stage fails, the core ends up as it was, and what was moved goes back.
6. Nothing new is placed on a core that's leaving.
7. A step handles at most one batch. The final pause handles at most one batch of late calls and
   the task that's running.
8. Every change ends, whatever is done between its steps.
9. A request that's refused changes nothing.

## Other rules
- Of two cores that hold equally many, the lower number is picked. Tasks, timers and interrupts are
  each counted separately.
- A set of permitted cores may name only offline cores, and its task is then displaced at once. A
  set that's empty, or names a core that doesn't exist, is refused.
- A displaced task gets a new notice each time that it's moved, or given other permitted cores, and
  is still displaced.
- Restoring a core doesn't rebalance. Timers, and tasks that are on a core that they permit, stay.
- A closed core's timers still fire, and its tasks still take turns, until they've been moved.
- A timer that's armed for a core that isn't online goes to the online core that has the fewest.
  That isn't a move, so the log doesn't show it, and the timer stays there after a rollback.
- A call to or from an offline core is refused. One that a core sent before it left stays pending.
- A rollback leaves alone a task that new permitted cores have since moved, even away and back, or
  now keep from going back.
- A fault that names a stage which its change doesn't have is refused.
