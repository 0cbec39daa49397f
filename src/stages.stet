// The stages that take cores offline and bring them back, and the order that they come in.

// A suspend takes a set of cores through a removal's stages, and a resume through a restoration's.
pub type Goal = remove | restore | suspend | resume

// The goal whose stages this one has.
pub table basis(goal: Goal) -> Goal {
  :remove or :suspend => :remove
  :restore or :resume => :restore
}

// A closed core is on its way out or in. It runs what it has, but nothing new is placed on it.
pub type CoreState = online | closed | offline

// A rollback borrows the stages of the opposite goal, and has undo_moves to itself.
pub table Stage       | goal: Goal? {
  stop_placements     | :remove
  drain_calls         | :remove
  move_tasks          | :remove
  move_timers         | :remove
  redirect_interrupts | :remove
  power_off           | :remove
  power_on            | :restore
  allow_placements    | :restore
  return_interrupts   | :restore
  return_tasks        | :restore
  undo_moves          | none
}

pub table first_stage(goal: Goal) -> Stage {
  :remove or :suspend => :stop_placements
  :restore or :resume => :power_on
}

// Returns none after the last stage. A rollback opens or closes the core before it undoes any move,
// and then carries on through the remaining stages, which deal with whatever arrived meanwhile.
pub table next_stage(stage: Stage, goal: Goal, is_rollback: Bool) -> Stage? {
  :stop_placements     | _                   | false => :drain_calls
  :stop_placements     | _                   | true  => :undo_moves
  :undo_moves          | :restore or :resume | _     => :drain_calls
  :drain_calls         | _                   | _     => :move_tasks
  :move_tasks          | _                   | _     => :move_timers
  :move_timers         | _                   | _     => :redirect_interrupts
  :redirect_interrupts | _                   | _     => :power_off
  :power_off           | _                   | _     => none
  :power_on            | _                   | _     => :allow_placements
  :allow_placements    | _                   | false => :return_interrupts
  :allow_placements    | _                   | true  => :undo_moves
  :undo_moves          | :remove or :suspend | _     => :return_interrupts
  :return_interrupts   | _                   | _     => :return_tasks
  :return_tasks        | _                   | _     => none
}

// is_any_done says whether a lower core had finished the stage that failed. Returns none if that
// was the very first stage and none had, which leaves nothing to roll back.
pub table first_rollback_stage(failed: Stage, is_any_done: Bool) -> Stage? {
  :stop_placements or :power_on | false                        => none
  :power_off                    | true                         => :power_on
  :power_on                     | true                         => :drain_calls
  :allow_placements             | false                        => :drain_calls
  :allow_placements or :return_interrupts or :return_tasks | _ => :stop_placements
  _                             | _                            => :allow_placements
}

// Whether a rollback's stage is only for the cores that had finished the stage that failed. If that
// was the first, the others haven't been touched.
pub table is_partial(stage: Stage, failed: Stage?) -> Bool {
  _                | some(:stop_placements) or some(:power_on) => true
  :power_on        | some(:power_off)                          => true
  :stop_placements | some(:allow_placements)                   => true
  _                | _                                         => false
}

// The state that a stage puts its core in by finishing, if it changes that state.
pub table state_after(stage: Stage) -> CoreState? {
  :stop_placements or :power_on => :closed
  :power_off                    => :offline
  :allow_placements             => :online
  else                          => none
}
