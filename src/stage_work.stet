// What each stage does in one batch. The exception is undo_moves, which is in rollback.stet.
part of hotplug

// Returns whether the stage has done all its work on this core.
fn Machine.run_batch(edit self, core: Int, stage: Stage) -> Bool {
  proved require @is_at(core, stage)
  claim @has_run_batch(old self, core, stage, result)
  claim if stage == :power_off {
    @mailboxes[core].count() == 0 and @tasks.loads.load(core) == 0
  }

  match stage {
    :stop_placements | :power_on | :allow_placements => true  // These only change the core's state.
    :drain_calls => @drain_calls(core)
    :move_tasks => @move_tasks(core)
    :move_timers => @move_timers(core)
    :redirect_interrupts => @redirect_interrupts(core)
    :power_off => {
      @final_pause(core)
      true
    }
    :return_interrupts => @return_interrupts(core)
    :return_tasks => @return_tasks(core)
    :undo_moves => @undo_moves(core)
  }
}

fn Machine.drain_calls(edit self, core: Int) -> Bool {
  proved require 0 <= core < @mailboxes.size
  claim @has_run_batch(old self, core, :drain_calls, result)
  claim identical(self, Machine { ..old self, log: @log, mailboxes: @mailboxes })

  @mailboxes[core].drain(@batch_size, edit @log, proof_only(core))
  @mailboxes[core].count() == 0
}

// The running task stays until the final pause.
fn Machine.move_tasks(edit self, core: Int) -> Bool {
  proved require @is_at(core, :move_tasks)
  claim @has_run_batch(old self, core, :move_tasks, result)

  proof members_are_closed(self)
  gives_home = @cores.is_going_to(:suspend)
  for done in 0..@batch_size {
    invariant @is_all_reported() and @can_roll_back()
    invariant @log.shows_at_most(old @log, moves: done, drains: 0)
    invariant @has_moved_once(old self)
    invariant @tasks.loads.only_fills_open_cores((old self).tasks.loads)
    invariant @tasks.has_placed_well((old self).tasks)
    invariant @tasks.has_cleared((old self).tasks, @cores.members, gives_home)
    invariant @work_left(core, :move_tasks) == (old self).work_left(core, :move_tasks) - done

    spec before = @snapshot()
    move = @tasks.evict_second(core, gives_home) else break
    prove (old self).tasks.loads.accepts(move.to) and not @cores.members.includes(move.to)
    @journal.push(:task(move))
    proof move_can_be_undone(before, @snapshot(), :task(move))
    @log.report(:task(move.id), move)
  }

  // These spare the prover a long search.
  prove @tasks.has_cleared((old self).tasks, @cores.members, gives_home)
  prove @has_given_homes(old self)
  prove @has_moved_once(old self)
  prove @has_done(old self, core, :move_tasks, @batch_size)
  @tasks.count(core) <= 1
}

fn Machine.move_timers(edit self, core: Int) -> Bool {
  proved require @is_at(core, :move_timers)
  claim @has_run_batch(old self, core, :move_timers, result)

  for done in 0..@batch_size {
    invariant @is_all_reported() and @can_roll_back()
    invariant @log.shows_at_most(old @log, moves: done, drains: 0)
    invariant @has_moved_once(old self)
    invariant @work_left(core, :move_timers) == (old self).work_left(core, :move_timers) - done

    spec before = @snapshot()
    (timer, to) = @timers.evict(core) else break
    @journal.push(:timer(timer, u32(core)))
    proof move_can_be_undone(before, @snapshot(), :timer(timer, u32(core)))
    @log.push(:moved(:timer(timer), core, to))
  }

  @timers.count(core) == 0
}

fn Machine.redirect_interrupts(edit self, core: Int) -> Bool {
  proved require @is_at(core, :redirect_interrupts)
  claim @has_run_batch(old self, core, :redirect_interrupts, result)

  proof members_are_closed(self)
  gives_home = @cores.is_going_to(:suspend)
  for done in 0..@batch_size {
    invariant @is_all_reported() and @can_roll_back()
    invariant @log.shows_at_most(old @log, moves: done, drains: 0)
    invariant @has_moved_once(old self)
    invariant @interrupts.loads.only_fills_open_cores((old self).interrupts.loads)
    invariant @interrupts.has_placed_well((old self).interrupts)
    invariant @interrupts.has_cleared((old self).interrupts, @cores.members, gives_home)
    invariant @work_left(core, :redirect_interrupts)
      == (old self).work_left(core, :redirect_interrupts) - done

    spec before = @snapshot()
    move = @interrupts.evict_first(core, gives_home, is_running: false) else break
    prove (old self).interrupts.loads.accepts(move.to) and not @cores.members.includes(move.to)
    @journal.push(:interrupt(move))
    proof move_can_be_undone(before, @snapshot(), :interrupt(move))
    @log.report(:interrupt(move.id), move)
  }

  // These spare the prover a long search.
  prove @interrupts.has_cleared((old self).interrupts, @cores.members, gives_home)
  prove @has_given_homes(old self)
  prove @has_moved_once(old self)
  prove @has_done(old self, core, :redirect_interrupts, @batch_size)
  @interrupts.count(core) == 0
}

// A real kernel stops every core for this, so the earlier stages leave it only the calls that came
// after the drain, and the running task.
fn Machine.final_pause(edit self, core: Int) {
  proved require @is_at(core, :power_off)
  claim @has_run_batch(old self, core, :power_off, is_done: true)
  claim @mailboxes[core].count() == 0 and @tasks.loads.load(core) == 0

  proof members_are_closed(self)
  @log.push(:paused(core, @mailboxes[core].count(), @tasks.count(core)))
  _ = @drain_calls(core)
  spec before = @snapshot()
  if @tasks.evict_first(core, @cores.is_going_to(:suspend), is_running: true) is some(move) {
    prove (old self).tasks.loads.accepts(move.to) and not @cores.members.includes(move.to)
    @journal.push(:task(move))
    proof move_can_be_undone(before, @snapshot(), :task(move))
    @log.report(:task(move.id), move)
  }
}

// A resume first brings each core what has its home there. What's still displaced after that is
// reviewed just once for all the cores that opened, in the turn of the last.
fn Machine.return_interrupts(edit self, core: Int) -> Bool {
  proved require @is_at(core, :return_interrupts)
  claim @has_run_batch(old self, core, :return_interrupts, result)

  homes = if @cores.is_going_to(:resume) { @interrupts.homes.count(core) } else { 0 }
  has_review = @cores.is_last_turn()
  for done in 0..@batch_size {
    invariant @is_all_reported() and @can_roll_back()
    invariant @log.shows_at_most(old @log, moves: done, drains: 0)
    invariant @has_moved_once(old self)
    invariant @is_homecoming_on_track(@interrupts, :return_interrupts)
    invariant @has_done(old self, core, :return_interrupts, done)
    invariant done == 0 or @work_left(core, :return_interrupts) > 0

    spec before = @snapshot()
    var next: Move<Interrupt>? = none
    if @homes_seen < homes {
      next = @interrupts.bring_home(core, @homes_seen)
      @homes_seen += 1
    } else if has_review {
      next = @interrupts.review_next()
    }

    if next is some(move) {
      @journal.push(:interrupt(move))
      proof move_can_be_undone(before, @snapshot(), :interrupt(move))
      @log.report(:interrupt(move.id), move)
    } else {
      proof nothing_has_moved(before, @snapshot())
    }

    if @homes_seen >= homes and (not has_review or @interrupts.is_reviewed()) { return true }
  }

  false
}

fn Machine.return_tasks(edit self, core: Int) -> Bool {
  proved require @is_at(core, :return_tasks)
  claim @has_run_batch(old self, core, :return_tasks, result)

  homes = if @cores.is_going_to(:resume) { @tasks.homes.count(core) } else { 0 }
  has_review = @cores.is_last_turn()
  for done in 0..@batch_size {
    invariant @is_all_reported() and @can_roll_back()
    invariant @log.shows_at_most(old @log, moves: done, drains: 0)
    invariant @has_moved_once(old self)
    invariant @is_homecoming_on_track(@tasks, :return_tasks)
    invariant @has_done(old self, core, :return_tasks, done)
    invariant done == 0 or @work_left(core, :return_tasks) > 0

    spec before = @snapshot()
    var next: Move<Task>? = none
    if @homes_seen < homes {
      next = @tasks.bring_home(core, @homes_seen)
      @homes_seen += 1
    } else if has_review {
      next = @tasks.review_next()
    }

    if next is some(move) {
      @journal.push(:task(move))
      proof move_can_be_undone(before, @snapshot(), :task(move))
      @log.report(:task(move.id), move)
    } else {
      proof nothing_has_moved(before, @snapshot())
    }

    if @homes_seen >= homes and (not has_review or @tasks.is_reviewed()) { return true }
  }

  false
}
