// Takes cores offline and brings them back. The Lifecycle says which stage comes next, and on which
// core, and this does its work.
part of hotplug

// Removes a core, running every step at once.
pub fn Machine.remove_core(edit self, core: Int, fault: Fault? = none) -> Outcome fails Refusal {
  claim succeeds == (old self).can_begin_one(:remove, core, fault)
  claim never panics except [too_many_items]
  claim if succeeds and result is :rolled_back(_) { @has_same_places(old self) }
  claim @has_same_homes(old self)
  claim terminates
  claim if succeeds {
    @has_one_member(core) and @has_ended(old @cores.states, :remove, fault?.stage, result)
  }

  @begin(:remove, core, fault)
  @finish()
}

// Brings a core back, running every step at once.
pub fn Machine.restore_core(edit self, core: Int, fault: Fault? = none) -> Outcome fails Refusal {
  claim succeeds == (old self).can_begin_one(:restore, core, fault)
  claim never panics except [too_many_items]
  claim if succeeds and result is :rolled_back(_) {
    @has_same_places(old self) and @has_same_homes(old self)
  }

  claim if succeeds and result == :completed { @has_taken_homes(old self) }
  claim terminates
  claim if succeeds {
    @has_one_member(core) and @has_ended(old @cores.states, :restore, fault?.stage, result)
  }

  @begin(:restore, core, fault)
  @finish()
}

// Takes a set of cores offline together, running every step at once.
pub fn Machine.suspend(edit self, cores: CoreSet, fault: Fault? = none) -> Outcome fails Refusal {
  claim succeeds == (old self).can_begin(:suspend, cores, fault)
  claim never panics except [too_many_items]
  claim if succeeds and result is :rolled_back(_) {
    @has_same_places(old self) and @has_same_homes(old self)
  }

  claim if succeeds and result == :completed { @has_homes_from(old self, cores) }
  claim if succeeds and result == :completed { @has_moved_nothing_twice(old self) }
  claim terminates
  claim if succeeds {
    identical(@cores.members, cores)
      and @has_ended(old @cores.states, :suspend, fault?.stage, result)
  }

  @begin_suspend(cores, fault)
  spec begun = self
  outcome = @finish()
  proof if outcome == :completed { all_have_left(begun, self) }
  outcome
}

// Brings back a set of offline cores, and whatever has its home on them, running every step at
// once.
pub fn Machine.resume(edit self, cores: CoreSet, fault: Fault? = none) -> Outcome fails Refusal {
  claim succeeds == (old self).can_begin(:resume, cores, fault)
  claim never panics except [too_many_items]
  claim if succeeds and result is :rolled_back(_) {
    @has_same_places(old self) and @has_same_homes(old self)
  }

  claim if succeeds and result == :completed {
    @has_brought_home(old self) and @has_taken_homes(old self)
  }

  claim if succeeds and result == :completed { @has_moved_nothing_twice(old self) }
  claim terminates
  claim if succeeds {
    identical(@cores.members, cores)
      and @has_ended(old @cores.states, :resume, fault?.stage, result)
  }

  @begin_resume(cores, fault)
  @finish()
}

// Starts a change to one core, for step to carry out. Only one change can be under way at a time.
pub fn Machine.begin(edit self, goal: Goal, core: Int, fault: Fault? = none) fails Refusal {
  claim succeeds == (old self).can_begin_one(goal, core, fault)
  claim never panics
  claim if succeeds { @has_one_member(core) and @has_begun(old self, goal, fault) }

  check_stage(fault, goal)
  @check_core(core)
  @begin_change(goal, CoreSet.range(core, core + 1), fault)
}

pub fn Machine.begin_suspend(edit self, cores: CoreSet, fault: Fault? = none) fails Refusal {
  claim succeeds == (old self).can_begin(:suspend, cores, fault)
  claim never panics
  claim if succeeds {
    identical(@cores.members, cores) and @has_begun(old self, :suspend, fault)
  }

  check_stage(fault, :suspend)
  @begin_change(:suspend, cores, fault)
}

pub fn Machine.begin_resume(edit self, cores: CoreSet, fault: Fault? = none) fails Refusal {
  claim succeeds == (old self).can_begin(:resume, cores, fault)
  claim never panics
  claim if succeeds {
    identical(@cores.members, cores) and @has_begun(old self, :resume, fault)
  }

  check_stage(fault, :resume)
  @begin_change(:resume, cores, fault)
}

fn Machine.begin_change(edit self, goal: Goal, cores: CoreSet, fault: Fault?) fails Refusal {
  proved require fault is none or fault?.stage.goal == basis(goal)
  claim succeeds == (old self).can_begin(goal, cores, fault)
  claim never panics
  claim if succeeds {
    identical(@cores.members, cores) and @has_begun(old self, goal, fault)
  }

  claim if fails { identical(self, old self) }

  if fault?.core is some(core) and not cores.has(core) { fail :fault_outside_change(core) }
  @cores.begin(cores, goal)
  @fault = fault
  @journal.clear()
  @origins = proof_only(@log.sightings)
  prove every item: Item { @core_of(item) is none or @origin(item) == @core_of(item) } by {
    is_placed_at_rest(old self, item)
  }

  prove every item: Item {
    @cores.change is some(change) and @snapshot().has_fair_origin(item, change)
  } by {
    is_placed_at_rest(old self, item)
  }

  @log.push(:began(@cores.lowest, goal))
  log_progress(edit @log, @cores, none)
}

// Does one batch of the current stage on one core, and returns the outcome if that ends the change.
// The machine can be used as usual between steps.
pub fn Machine.step(edit self) -> Outcome? fails Refusal {
  claim succeeds == (old @cores.change is not none)
  claim never panics except [too_many_items]
  claim if succeeds and result is some(:rolled_back(_)) { @is_all_at_origins() }
  claim if old @cores.change is some(change) { @keeps_to_batch(old self, change.stage) }
  claim if succeeds { @is_nearer_its_end(old self) }
  claim if succeeds { @has_right_homes(old self, result) }
  claim if succeeds and result == :completed and (old @cores).is_going_to(:resume) {
    @has_brought_home(old self)
  }

  claim if succeeds { @has_moved_once(old self) }
  claim if succeeds { @keeps_order(old self, result) }
  claim (old @cores.change)?.failed is not none or @cores.keeps_retired(old @cores)
  claim terminates
  claim if succeeds { @follows(old self, (old self).failing_stage(), result) }

  Change { core, stage, .. } = @cores.change else fail :no_change_under_way
  proof lifecycle.barred_stage_is_ahead(@cores)  // This spares the prover a long search.
  if @is_fault_due(core, stage) or @cores.is_turn_barred() { return @fail_stage() }
  is_done = @run_batch(core, stage)
  @count_batch(core, stage, is_last: is_done)
  if @is_fault_due(core, stage) { return @fail_stage() }
  if is_done { @finish_turn(core, stage) } else { none }
}

// Ends a stage on one core, once its work there is done.
fn Machine.finish_turn(edit self, core: Int, stage: Stage) -> Outcome? {
  proved require @is_at(core, stage) and not @has_fault_at(core, stage)
  proved require @work_left(core, stage) == 0 and not @cores.is_turn_barred()
  proved require stage != :power_off
    or (@mailboxes[core].count() == 0 and @tasks.loads.load(core) == 0)
  claim never panics
  claim if result is some(:rolled_back(_)) { @is_all_at_origins() }
  claim @log.shows_at_most(old @log, moves: 0, drains: 0)
  claim @is_at_later_turn(old self)
  claim @has_right_homes(old self, result) and @has_same_places(old self)
  claim if result == :completed and (old @cores).is_going_to(:resume) {
    @has_brought_home(old self)
  }

  claim @has_moved_once(old self) and @keeps_order(old self, result)
  claim (old @cores.change)?.failed is not none or @cores.keeps_retired(old @cores)
  claim terminates
  claim @follows(old self, (old self).failing_stage(), result)

  spec before = @snapshot()
  proof is_back_at_origins(before)
  outcome = @cores.finish_turn()
  @homes_seen = 0
  if stage == :allow_placements {
    @tasks.open(core, @cores.members)
    @timers.set_open(core, true)
    @interrupts.open(core, @cores.members)
  } else if stage == :stop_placements {
    @tasks.close(core)
    @timers.set_open(core, false)
    @interrupts.close(core)
  }

  // A core that's back is nobody's home. That also takes back the homes that a failed suspend gave.
  // Nor is a faulty core anybody's home once it's offline.
  if outcome is not none and @cores.states[core] == :online {
    @tasks.forget_homes(@cores.members)
    @interrupts.forget_homes(@cores.members)
  } else if stage == :power_off and @cores.faulty[core] {
    @tasks.forget_homes(CoreSet.range(core, core + 1))
    @interrupts.forget_homes(CoreSet.range(core, core + 1))
  }

  proof turn_keeps_journal(before, @snapshot())
  log_progress(edit @log, @cores, outcome)
  outcome
}

// Runs the remaining steps of the current change.
pub fn Machine.finish(edit self) -> Outcome fails Refusal {
  claim succeeds == (old @cores.change is not none)
  claim never panics except [too_many_items]
  claim if succeeds and result is :rolled_back(_) { @is_all_at_origins() }
  claim if succeeds { @has_right_homes(old self, result) }
  claim if succeeds and result == :completed and (old @cores).is_going_to(:resume) {
    @has_brought_home(old self)
  }

  claim if succeeds and result == :completed { @has_moved_once(old self) }
  claim terminates
  claim if succeeds { @follows(old self, (old self).failing_stage(), result) }

  loop {
    decreases (@stages_left(), @cores_left(), @backlog())
    invariant identical(self, old self) or @follows(old self, (old self).failing_stage(), none)
    invariant @cores.change?.failed is not none or @has_moved_once(old self)
    invariant @has_right_homes_so_far(old self)  // This is what homes_follow_step carries forward.

    spec before = self
    ending = @step()
    proof homes_follow_step(old self, before, self, ending)
    if ending is some(outcome) { return outcome }
  }
}

pub fn Machine.state_of(self, core: Int) -> CoreState fails Refusal {
  claim never panics
  claim if @has_core(core) { succeeds and result == @cores.states[core] } else { fails }

  @cores.state_of(core)
}

// Marks a core as faulty, for good. That moves nothing and turns nothing off, but no restoration
// or resume will bring it online. One that's under way, and has yet to, fails at its next turn.
pub fn Machine.mark_faulty(edit self, core: Int) fails Refusal {
  claim never panics
  claim succeeds == @has_core(core)
  claim if succeeds { @cores.has_only_marked(old @cores, core) }
  claim if succeeds and not (old @cores).is_faulty(core) {
    @log.events == old @log.events + [:marked_faulty(core)]
  } else {
    identical(self, old self)
  }

  claim @has_same_places(old self) and @has_only_lost_retired_homes(old self)
  claim @fault == old @fault and @backlog() <= (old self).backlog()

  if @is_faulty(core) { return }
  spec before = @snapshot()
  @cores.mark_faulty(core)
  @log.push(:marked_faulty(core))
  if @cores.states[core] == :offline {
    @tasks.forget_homes(CoreSet.range(core, core + 1))
    @interrupts.forget_homes(CoreSet.range(core, core + 1))
  }

  proof if @cores.change is not none { turn_keeps_journal(before, @snapshot()) }
}

pub fn Machine.is_faulty(self, core: Int) -> Bool fails Refusal {
  claim never panics
  claim if @has_core(core) { succeeds and result == @cores.is_faulty(core) } else { fails }

  @check_core(core)
  @cores.faulty[core]
}

// Returns the change that's under way, with the core and stage that the next step will work on.
pub fn Machine.change(self) -> Change? {
  claim never panics
  claim result == @cores.change

  @cores.change
}

// Returns every core of the change that's under way.
pub fn Machine.changing_cores(self) -> CoreSet? {
  claim never panics
  claim identical(result, if @cores.change is none { none } else { some(@cores.members) })

  if @cores.change is none { none } else { @cores.members }
}

// Returns whether the stage has done all its work on this core.
fn Machine.run_batch(edit self, core: Int, stage: Stage) -> Bool {
  proved require @is_at(core, stage)
  claim @has_run_batch(old self, core, stage, result)
  claim if stage == :power_off {
    @mailboxes[core].count() == 0 and @tasks.loads.load(core) == 0
  }

  match stage {
    :stop_placements | :power_on | :allow_placements => true  // These only change the core's state.
    :drain_calls => @drain_calls(core)
    :move_tasks => @move_tasks(core)
    :move_timers => @move_timers(core)
    :redirect_interrupts => @redirect_interrupts(core)
    :power_off => {
      @final_pause(core)
      true
    }
    :return_interrupts => @return_interrupts(core)
    :return_tasks => @return_tasks(core)
    :undo_moves => @undo_moves(core)
  }
}

fn Machine.drain_calls(edit self, core: Int) -> Bool {
  proved require 0 <= core < @mailboxes.size
  claim @has_run_batch(old self, core, :drain_calls, result)
  claim identical(self, Machine { ..old self, log: @log, mailboxes: @mailboxes })

  @mailboxes[core].drain(@batch_size, edit @log, proof_only(core))
  @mailboxes[core].count() == 0
}

// The running task stays until the final pause.
fn Machine.move_tasks(edit self, core: Int) -> Bool {
  proved require @is_at(core, :move_tasks)
  claim @has_run_batch(old self, core, :move_tasks, result)

  proof members_are_closed(self)
  gives_home = @cores.is_going_to(:suspend)
  for done in 0..@batch_size {
    invariant @is_all_reported() and @can_roll_back()
    invariant @log.shows_at_most(old @log, moves: done, drains: 0)
    invariant @has_moved_once(old self)
    invariant @tasks.loads.only_fills_open_cores((old self).tasks.loads)
    invariant @tasks.has_placed_well((old self).tasks)
    invariant @tasks.has_cleared((old self).tasks, @cores.members, gives_home)
    invariant @work_left(core, :move_tasks) == (old self).work_left(core, :move_tasks) - done

    spec before = @snapshot()
    move = @tasks.evict_second(core, gives_home) else break
    prove (old self).tasks.loads.accepts(move.to) and not @cores.members.includes(move.to)
    @journal.push(:task(move))
    proof move_can_be_undone(before, @snapshot(), :task(move))
    @log.report(:task(move.id), move)
  }

  // These spare the prover a long search.
  prove @tasks.has_cleared((old self).tasks, @cores.members, gives_home)
  prove @has_given_homes(old self)
  prove @has_moved_once(old self)
  prove @has_done(old self, core, :move_tasks, @batch_size)
  @tasks.count(core) <= 1
}

fn Machine.move_timers(edit self, core: Int) -> Bool {
  proved require @is_at(core, :move_timers)
  claim @has_run_batch(old self, core, :move_timers, result)

  for done in 0..@batch_size {
    invariant @is_all_reported() and @can_roll_back()
    invariant @log.shows_at_most(old @log, moves: done, drains: 0)
    invariant @has_moved_once(old self)
    invariant @work_left(core, :move_timers) == (old self).work_left(core, :move_timers) - done

    spec before = @snapshot()
    (timer, to) = @timers.evict(core) else break
    @journal.push(:timer(timer, u32(core)))
    proof move_can_be_undone(before, @snapshot(), :timer(timer, u32(core)))
    @log.push(:moved(:timer(timer), core, to))
  }

  @timers.count(core) == 0
}

fn Machine.redirect_interrupts(edit self, core: Int) -> Bool {
  proved require @is_at(core, :redirect_interrupts)
  claim @has_run_batch(old self, core, :redirect_interrupts, result)

  proof members_are_closed(self)
  gives_home = @cores.is_going_to(:suspend)
  for done in 0..@batch_size {
    invariant @is_all_reported() and @can_roll_back()
    invariant @log.shows_at_most(old @log, moves: done, drains: 0)
    invariant @has_moved_once(old self)
    invariant @interrupts.loads.only_fills_open_cores((old self).interrupts.loads)
    invariant @interrupts.has_placed_well((old self).interrupts)
    invariant @interrupts.has_cleared((old self).interrupts, @cores.members, gives_home)
    invariant @work_left(core, :redirect_interrupts)
      == (old self).work_left(core, :redirect_interrupts) - done

    spec before = @snapshot()
    move = @interrupts.evict_first(core, gives_home, is_running: false) else break
    prove (old self).interrupts.loads.accepts(move.to) and not @cores.members.includes(move.to)
    @journal.push(:interrupt(move))
    proof move_can_be_undone(before, @snapshot(), :interrupt(move))
    @log.report(:interrupt(move.id), move)
  }

  // These spare the prover a long search.
  prove @interrupts.has_cleared((old self).interrupts, @cores.members, gives_home)
  prove @has_given_homes(old self)
  prove @has_moved_once(old self)
  prove @has_done(old self, core, :redirect_interrupts, @batch_size)
  @interrupts.count(core) == 0
}

// A real kernel stops every core for this, so the earlier stages leave it only the calls that came
// after the drain, and the running task.
fn Machine.final_pause(edit self, core: Int) {
  proved require @is_at(core, :power_off)
  claim @has_run_batch(old self, core, :power_off, is_done: true)
  claim @mailboxes[core].count() == 0 and @tasks.loads.load(core) == 0

  proof members_are_closed(self)
  @log.push(:paused(core, @mailboxes[core].count(), @tasks.count(core)))
  _ = @drain_calls(core)
  spec before = @snapshot()
  if @tasks.evict_first(core, @cores.is_going_to(:suspend), is_running: true) is some(move) {
    prove (old self).tasks.loads.accepts(move.to) and not @cores.members.includes(move.to)
    @journal.push(:task(move))
    proof move_can_be_undone(before, @snapshot(), :task(move))
    @log.report(:task(move.id), move)
  }
}

// A resume first brings each core what has its home there. What's still displaced after that is
// reviewed just once for all the cores that opened, in the turn of the last.
fn Machine.return_interrupts(edit self, core: Int) -> Bool {
  proved require @is_at(core, :return_interrupts)
  claim @has_run_batch(old self, core, :return_interrupts, result)

  homes = if @cores.is_going_to(:resume) { @interrupts.homes.count(core) } else { 0 }
  has_review = @cores.is_last_turn()
  for done in 0..@batch_size {
    invariant @is_all_reported() and @can_roll_back()
    invariant @log.shows_at_most(old @log, moves: done, drains: 0)
    invariant @has_moved_once(old self)
    invariant @is_homecoming_on_track(@interrupts, :return_interrupts)
    invariant @has_done(old self, core, :return_interrupts, done)
    invariant done == 0 or @work_left(core, :return_interrupts) > 0

    spec before = @snapshot()
    var next: Move<Interrupt>? = none
    if @homes_seen < homes {
      next = @interrupts.bring_home(core, @homes_seen)
      @homes_seen += 1
    } else if has_review {
      next = @interrupts.review_next()
    }

    if next is some(move) {
      @journal.push(:interrupt(move))
      proof move_can_be_undone(before, @snapshot(), :interrupt(move))
      @log.report(:interrupt(move.id), move)
    } else {
      proof nothing_has_moved(before, @snapshot())
    }

    if @homes_seen >= homes and (not has_review or @interrupts.is_reviewed()) { return true }
  }

  false
}

fn Machine.return_tasks(edit self, core: Int) -> Bool {
  proved require @is_at(core, :return_tasks)
  claim @has_run_batch(old self, core, :return_tasks, result)

  homes = if @cores.is_going_to(:resume) { @tasks.homes.count(core) } else { 0 }
  has_review = @cores.is_last_turn()
  for done in 0..@batch_size {
    invariant @is_all_reported() and @can_roll_back()
    invariant @log.shows_at_most(old @log, moves: done, drains: 0)
    invariant @has_moved_once(old self)
    invariant @is_homecoming_on_track(@tasks, :return_tasks)
    invariant @has_done(old self, core, :return_tasks, done)
    invariant done == 0 or @work_left(core, :return_tasks) > 0

    spec before = @snapshot()
    var next: Move<Task>? = none
    if @homes_seen < homes {
      next = @tasks.bring_home(core, @homes_seen)
      @homes_seen += 1
    } else if has_review {
      next = @tasks.review_next()
    }

    if next is some(move) {
      @journal.push(:task(move))
      proof move_can_be_undone(before, @snapshot(), :task(move))
      @log.report(:task(move.id), move)
    } else {
      proof nothing_has_moved(before, @snapshot())
    }

    if @homes_seen >= homes and (not has_review or @tasks.is_reviewed()) { return true }
  }

  false
}

// Logs the stage that a core has just entered, or else the end of the change.
fn log_progress(edit log: EventLog, cores: Lifecycle, outcome: Outcome?) {
  claim log.shows_at_most(old log, moves: 0, drains: 0)
  claim identical(log.sightings, old log.sightings) and (old log.events).is_prefix_of(log.events)
  claim every core: Int { log.drained_on(core) == (old log).drained_on(core) }

  if cores.change is some(change) { log.push(:entered(change.core, change.stage)) }
  if outcome is some(ending) { log.push(:ended(cores.lowest, ending)) }
}
