// Removes and restores cores. The Lifecycle says which stage comes next, and this does its work.
part of hotplug

// Removes a core, running every step at once.
pub fn Machine.remove_core(edit self, core: Int, fault: Fault? = none) -> Outcome fails Refusal {
  @begin(:remove, core, fault)
  @finish()
}

// Brings a core back, running every step at once.
pub fn Machine.restore_core(edit self, core: Int, fault: Fault? = none) -> Outcome fails Refusal {
  @begin(:restore, core, fault)
  @finish()
}

// Starts a change, for step to carry out. Only one can be under way at a time.
pub fn Machine.begin(edit self, goal: Goal, core: Int, fault: Fault? = none) fails Refusal {
  if fault is some(planned) and planned.stage.goal != goal { fail :unreachable_fault }
  @cores.begin(core, goal)
  @fault = fault
  @journal.clear()
  @log.push(:began(core, goal))
  @log_progress(core, none)
}

// Does one batch of the current stage, and returns the outcome if that ends the change. The machine
// can be used as usual between steps.
pub fn Machine.step(edit self) -> Outcome? fails Refusal {
  Change { core, stage, .. } = @cores.change else fail :no_change_under_way
  if @is_fault_due(stage) { return @fail_stage() }
  is_done = @run_batch(core, stage)
  @count_batch(stage, is_last: is_done)
  if @is_fault_due(stage) { return @fail_stage() }
  if not is_done { return none }

  outcome = @cores.finish_stage()
  @set_open(core, @cores.states[core] == :online)
  @log_progress(core, outcome)
  outcome
}

// Runs the remaining steps of the current change.
pub fn Machine.finish(edit self) -> Outcome fails Refusal {
  loop {
    if @step() is some(outcome) { return outcome }
  }
}

pub fn Machine.state_of(self, core: Int) -> CoreState fails Refusal { @cores.state_of(core) }

// Returns the change that's under way, with the stage that the next step will work on.
pub fn Machine.change(self) -> Change? { @cores.change }

// Returns whether the stage has done all its work.
fn Machine.run_batch(edit self, core: Int, stage: Stage) -> Bool {
  match stage {
    :stop_placements | :power_on | :allow_placements => true  // These only change the core's state.
    :drain_calls => @drain_calls(core)
    :move_tasks => @move_tasks(core)
    :move_timers => @move_timers(core)
    :redirect_interrupts => @redirect_interrupts(core)
    :power_off => {
      @final_pause(core)
      true
    }
    :return_interrupts => @return_interrupts(core)
    :return_tasks => @return_tasks(core)
    :undo_moves => @undo_moves(core)
  }
}

fn Machine.drain_calls(edit self, core: Int) -> Bool {
  for _ in 0..@batch_size {
    call = @mailboxes[core].pop_front() else break
    @log.push(:drained(call))
  }

  @mailboxes[core].is_empty()
}

// The running task stays until the final pause.
fn Machine.move_tasks(edit self, core: Int) -> Bool {
  for _ in 0..@batch_size {
    move = @tasks.evict_second(core) else break
    @record_task(move)
  }

  @tasks.count(core) <= 1
}

fn Machine.move_timers(edit self, core: Int) -> Bool {
  for _ in 0..@batch_size {
    (timer, to) = @timers.evict(core) else break
    @journal.push(:timer(timer))
    @log.push(:moved(:timer(timer), core, to))
  }

  @timers.count(core) == 0
}

fn Machine.redirect_interrupts(edit self, core: Int) -> Bool {
  for _ in 0..@batch_size {
    move = @interrupts.evict_first(core) else break
    @record_interrupt(move)
  }

  @interrupts.count(core) == 0
}

// A real kernel stops every core for this, so the earlier stages leave it only the calls that came
// after the drain, and the running task.
fn Machine.final_pause(edit self, core: Int) {
  @log.push(:paused(core, @mailboxes[core].size, @tasks.count(core)))
  is_drained = @drain_calls(core)
  if @tasks.evict_first(core) is some(move) { @record_task(move) }

  if not is_drained or @tasks.count(core) + @timers.count(core) + @interrupts.count(core) > 0 {
    panic("a core is empty by the time it's powered off")
  }
}

fn Machine.return_interrupts(edit self, core: Int) -> Bool {
  for _ in 0..@batch_size {
    if @interrupts.review_next(core) is some(move) { @record_interrupt(move) }
    if @interrupts.is_reviewed() { return true }
  }

  false
}

fn Machine.return_tasks(edit self, core: Int) -> Bool {
  for _ in 0..@batch_size {
    if @tasks.review_next(core) is some(move) { @record_task(move) }
    if @tasks.is_reviewed() { return true }
  }

  false
}

fn Machine.set_open(edit self, core: Int, is_open: Bool) {
  @tasks.set_open(core, is_open)
  @timers.set_open(core, is_open)
  @interrupts.set_open(core, is_open)
}

// Logs the stage that has just been entered, or else the end of the change.
fn Machine.log_progress(edit self, core: Int, outcome: Outcome?) {
  if @cores.change is some(change) { @log.push(:entered(core, change.stage)) }
  if outcome is some(ending) { @log.push(:ended(core, ending)) }
}
