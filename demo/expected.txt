A removal fails in move_timers
  core 1: asked to remove
  core 1: stop_placements
  core 1: drain_calls
  call 1 from core 0 ran on core 1
  core 1: move_tasks
  task 5 moved from core 1 to core 0
  core 1: move_timers
  timer 1 moved from core 1 to core 0
  core 1: move_timers failed
  core 1: allow_placements
  core 1: undo_moves
  timer 1 moved from core 0 to core 1
  task 5 moved from core 0 to core 1
  core 1: return_interrupts
  core 1: return_tasks
  core 1: rolled back
The next one succeeds
  core 1: asked to remove
  core 1: stop_placements
  core 1: drain_calls
  core 1: move_tasks
  task 5 moved from core 1 to core 0
  core 1: move_timers
  timer 1 moved from core 1 to core 0
  core 1: redirect_interrupts
  interrupt 1 moved from core 1 to core 2
  core 1: power_off
  core 1: paused for 1 call and 1 task
  call 2 from core 2 ran on core 1
  task 1 moved from core 1 to core 2
  notice: task 1 is on core 2, as its permitted cores are gone
  core 1: completed
Core 1 returns, and so does task 1
  core 1: asked to restore
  core 1: power_on
  core 1: allow_placements
  core 1: return_interrupts
  core 1: return_tasks
  task 1 moved from core 2 to core 1
  task 1 regained its preference on core 1
  core 1: completed
