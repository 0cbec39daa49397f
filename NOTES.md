# Notes

## Open questions
- **Does draining a call run it or move it?** It runs it. A cross-core call asks one particular
  core to do something, so no other can stand in. A rollback therefore doesn't put drained calls
  back, which would run them twice.
- **May a core be called while it's leaving?** Yes, since it runs a task until the final pause. But
  it refuses a call while it has a whole batch pending, or a busy sender could hold off the removal
  for ever, or make the pause long.
- **Can a rollback fail too?** No. It always runs to its end.

## Rules that must always hold
1. An offline core owns no task, timer, interrupt or pending call.
2. Nothing is lost or duplicated, and the log shows every move.
3. The last online core can't be removed.
4. A task leaves its permitted cores only when they're all gone, with a notice, and it goes back
   when one of them returns.
5. Whichever stage fails, the core ends up as it was, and what was moved goes back.
6. Nothing new is placed on a core that's leaving.
7. A step handles at most one batch. The final pause handles at most one batch of late calls and
   the task that's running.
