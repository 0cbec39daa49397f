// Removes and restores cores. The Lifecycle says which stage comes next, and this does its work.
part of hotplug

// Removes a core, running every step at once.
pub fn Machine.remove_core(edit self, core: Int, fault: Fault? = none) -> Outcome fails Refusal {
  claim succeeds == (old self).can_begin(:remove, core, fault)
  claim never panics except [too_many_items]
  claim if succeeds and result is :rolled_back(_) { @has_same_places(old self) }
  claim terminates
  claim if succeeds {
    @has_ended(old @cores.states, core, :remove, fault?.stage, result)
  }

  @begin(:remove, core, fault)
  @finish()
}

// Brings a core back, running every step at once.
pub fn Machine.restore_core(edit self, core: Int, fault: Fault? = none) -> Outcome fails Refusal {
  claim succeeds == (old self).can_begin(:restore, core, fault)
  claim never panics except [too_many_items]
  claim if succeeds and result is :rolled_back(_) { @has_same_places(old self) }
  claim terminates
  claim if succeeds {
    @has_ended(old @cores.states, core, :restore, fault?.stage, result)
  }

  @begin(:restore, core, fault)
  @finish()
}

// Starts a change, for step to carry out. Only one can be under way at a time.
pub fn Machine.begin(edit self, goal: Goal, core: Int, fault: Fault? = none) fails Refusal {
  claim succeeds == (old self).can_begin(goal, core, fault)
  claim never panics
  claim if succeeds {
    every item: Item {
      @core_of(item) == (old self).core_of(item)
        and (@core_of(item) is none or @origin(item) == @core_of(item))
    }
  }

  claim @log.shows_at_most(old @log, moves: 0, drains: 0)
  claim if succeeds { @goes_on(old @cores.states, core, goal, fault?.stage) }

  if fault is some(planned) and planned.stage.goal != goal { fail :unreachable_fault }
  @check_core(core)
  @cores.begin(CoreSet.range(core, core + 1), goal)
  @fault = fault
  @journal.clear()
  @origins = proof_only(@log.sightings)
  prove every item: Item { @core_of(item) is none or @origin(item) == @core_of(item) } by {
    is_placed_at_rest(old self, item)
  }

  prove every item: Item {
    @cores.change is some(change) and @can_return_to_origin(item, change)
  }

  @log.push(:began(core, goal))
  @log_progress(core, none)
}

// Does one batch of the current stage, and returns the outcome if that ends the change. The machine
// can be used as usual between steps.
pub fn Machine.step(edit self) -> Outcome? fails Refusal {
  claim succeeds == (old @cores.change is not none)
  claim never panics except [too_many_items]
  claim if succeeds and result is some(:rolled_back(_)) { @is_all_at_origins() }
  claim if old @cores.change is some(change) { @keeps_to_batch(old self, change.stage) }
  claim if succeeds { @is_nearer_its_end(old self) }
  claim terminates
  claim if succeeds { @follows(old self, (old self).failing_stage(), result) }

  Change { core, stage, .. } = @cores.change else fail :no_change_under_way
  if @is_fault_due(stage) { return @fail_stage() }
  is_done = @run_batch(core, stage)
  @count_batch(stage, is_last: is_done)
  if @is_fault_due(stage) { return @fail_stage() }
  if not is_done { return none }

  prove @tasks.loads.load(core) == 0 or stage != :power_off
  outcome = @cores.finish_turn()
  prove stage == :power_off or @cores.states[core] != :offline
  prove is_empty_where_offline(@tasks.loads, @cores.states)
  is_open = @cores.states[core] == :online
  @tasks.set_open(core, is_open)
  @timers.set_open(core, is_open)
  @interrupts.set_open(core, is_open)
  @log_progress(core, outcome)
  outcome
}

// Runs the remaining steps of the current change.
pub fn Machine.finish(edit self) -> Outcome fails Refusal {
  claim succeeds == (old @cores.change is not none)
  claim never panics except [too_many_items]
  claim if succeeds and result is :rolled_back(_) { @is_all_at_origins() }
  claim terminates
  claim if succeeds { @follows(old self, (old self).failing_stage(), result) }

  loop {
    decreases (@stage_rank(), @backlog())
    invariant identical(self, old self) or @follows(old self, (old self).failing_stage(), none)

    if @step() is some(outcome) { return outcome }
  }
}

pub fn Machine.state_of(self, core: Int) -> CoreState fails Refusal {
  claim never panics
  claim if @has_core(core) { succeeds and result == @cores.states[core] } else { fails }

  @cores.state_of(core)
}

// Returns the change that's under way, with the stage that the next step will work on.
pub fn Machine.change(self) -> Change? {
  claim never panics
  claim result == @cores.change

  @cores.change
}

// Returns whether the stage has done all its work.
fn Machine.run_batch(edit self, core: Int, stage: Stage) -> Bool {
  proved require @is_at(core, stage)
  claim @has_run_batch(old self, core, stage, result)
  claim if stage == :power_off { @mailboxes[core].size == 0 and @tasks.loads.load(core) == 0 }

  match stage {
    :stop_placements | :power_on | :allow_placements => true  // These only change the core's state.
    :drain_calls => @drain_calls(core)
    :move_tasks => @move_tasks(core)
    :move_timers => @move_timers(core)
    :redirect_interrupts => @redirect_interrupts(core)
    :power_off => {
      @final_pause(core)
      true
    }
    :return_interrupts => @return_interrupts(core)
    :return_tasks => @return_tasks(core)
    :undo_moves => @undo_moves(core)
  }
}

fn Machine.drain_calls(edit self, core: Int) -> Bool {
  proved require 0 <= core < @mailboxes.size
  claim @has_run_batch(old self, core, :drain_calls, result)
  claim identical(self, Machine { ..old self, log: @log, mailboxes: @mailboxes })

  for done in 0..@batch_size {
    invariant @log.shows_at_most(old @log, moves: 0, drains: done)
    invariant @mailboxes.size == old @mailboxes.size
    invariant @mailboxes[core].size == (old @mailboxes)[core].size - done

    call = @mailboxes[core].pop_front() else break
    @log.push(:drained(call))
  }

  @mailboxes[core].is_empty()
}

// The running task stays until the final pause.
fn Machine.move_tasks(edit self, core: Int) -> Bool {
  proved require @is_at(core, :move_tasks)
  claim @has_run_batch(old self, core, :move_tasks, result)

  for done in 0..@batch_size {
    invariant @is_all_reported() and @can_roll_back()
    invariant @log.shows_at_most(old @log, moves: done, drains: 0)
    invariant @work_left(core, :move_tasks) == (old self).work_left(core, :move_tasks) - done

    move = @tasks.evict_second(core) else break
    @journal.push(:task(move))
    @log.report(:task(move.id), move)
  }

  @tasks.count(core) <= 1
}

fn Machine.move_timers(edit self, core: Int) -> Bool {
  proved require @is_at(core, :move_timers)
  claim @has_run_batch(old self, core, :move_timers, result)

  for done in 0..@batch_size {
    invariant @is_all_reported() and @can_roll_back()
    invariant @log.shows_at_most(old @log, moves: done, drains: 0)
    invariant @work_left(core, :move_timers) == (old self).work_left(core, :move_timers) - done

    (timer, to) = @timers.evict(core) else break
    @journal.push(:timer(timer))
    @log.push(:moved(:timer(timer), core, to))
  }

  @timers.count(core) == 0
}

fn Machine.redirect_interrupts(edit self, core: Int) -> Bool {
  proved require @is_at(core, :redirect_interrupts)
  claim @has_run_batch(old self, core, :redirect_interrupts, result)

  for done in 0..@batch_size {
    invariant @is_all_reported() and @can_roll_back()
    invariant @log.shows_at_most(old @log, moves: done, drains: 0)
    invariant @work_left(core, :redirect_interrupts)
      == (old self).work_left(core, :redirect_interrupts) - done

    move = @interrupts.evict_first(core) else break
    @journal.push(:interrupt(move))
    @log.report(:interrupt(move.id), move)
  }

  @interrupts.count(core) == 0
}

// A real kernel stops every core for this, so the earlier stages leave it only the calls that came
// after the drain, and the running task.
fn Machine.final_pause(edit self, core: Int) {
  proved require @is_at(core, :power_off)
  claim @has_run_batch(old self, core, :power_off, is_done: true)
  claim @mailboxes[core].size == 0 and @tasks.loads.load(core) == 0

  @log.push(:paused(core, @mailboxes[core].size, @tasks.count(core)))
  _ = @drain_calls(core)
  if @tasks.evict_first(core) is some(move) {
    @journal.push(:task(move))
    @log.report(:task(move.id), move)
  }
}

fn Machine.return_interrupts(edit self, core: Int) -> Bool {
  proved require @is_at(core, :return_interrupts)
  claim @has_run_batch(old self, core, :return_interrupts, result)

  for done in 0..@batch_size {
    invariant @is_all_reported() and @can_roll_back()
    invariant @log.shows_at_most(old @log, moves: done, drains: 0)
    invariant @work_left(core, :return_interrupts)
      == max((old self).work_left(core, :return_interrupts) - done, 0)

    spec before = self
    if @interrupts.review_next(core) is some(move) {
      proof was_at_origin(before, :interrupt(move.id))
      @journal.push(:interrupt(move))
      @log.report(:interrupt(move.id), move)
    }

    if @interrupts.is_reviewed() { return true }
  }

  false
}

fn Machine.return_tasks(edit self, core: Int) -> Bool {
  proved require @is_at(core, :return_tasks)
  claim @has_run_batch(old self, core, :return_tasks, result)

  for done in 0..@batch_size {
    invariant @is_all_reported() and @can_roll_back()
    invariant @log.shows_at_most(old @log, moves: done, drains: 0)
    invariant @work_left(core, :return_tasks)
      == max((old self).work_left(core, :return_tasks) - done, 0)

    spec before = self
    if @tasks.review_next(core) is some(move) {
      proof was_at_origin(before, :task(move.id))
      @journal.push(:task(move))
      @log.report(:task(move.id), move)
    }

    if @tasks.is_reviewed() { return true }
  }

  false
}

// Logs the stage that has just been entered, or else the end of the change.
fn Machine.log_progress(edit self, core: Int, outcome: Outcome?) {
  if @cores.change is some(change) { @log.push(:entered(core, change.stage)) }
  if outcome is some(ending) { @log.push(:ended(core, ending)) }
}
