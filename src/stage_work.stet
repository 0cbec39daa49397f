// What each stage does in one batch. The exception is undo_moves, which is in rollback.stet.
part of hotplug

// One stage on one core, and what stays the same throughout it. Working that out again for each
// item would make a review a quarter slower.
type Turn {
  core: Int,
  stage: Stage,
  gives_home: Bool,
  homes: Size,       // How many of the core's homes a resume has to go through in this stage.
  has_review: Bool,  // The displaced are reviewed once for all the cores, in the turn of the last.
}

// Returns whether the stage has done all its work on this core.
fn Machine.run_batch(edit self, core: Int, stage: Stage) -> Bool {
  proved require @is_at(core, stage)
  claim @has_run_batch(old self, core, stage, result)
  claim if stage == :power_off {
    @mailboxes[core].count() == 0 and @tasks.loads.load(core) == 0
  }

  match stage {
    :stop_placements | :power_on | :allow_placements => true  // These only change the core's state.
    :drain_calls => @drain_calls(core)
    :move_tasks => @move_batch(core, :move_tasks)
    :move_timers => @move_batch(core, :move_timers)
    :redirect_interrupts => @move_batch(core, :redirect_interrupts)
    :return_interrupts => @move_batch(core, :return_interrupts)
    :return_tasks => @move_batch(core, :return_tasks)
    :power_off => {
      @final_pause(core)
      true
    }
    :undo_moves => @undo_moves(core)
  }
}

fn Machine.drain_calls(edit self, core: Int) -> Bool {
  proved require 0 <= core < @mailboxes.size
  claim @has_run_batch(old self, core, :drain_calls, result)
  claim identical(self, Machine { ..old self, log: @log, mailboxes: @mailboxes })

  @mailboxes[core].drain(@batch_size, edit @log, proof_only(core))
  @mailboxes[core].count() == 0
}

// A real kernel stops every core for this, so the earlier stages leave it only the calls that came
// after the drain, and the running task.
fn Machine.final_pause(edit self, core: Int) {
  proved require @is_at(core, :power_off)
  claim @has_run_batch(old self, core, :power_off, is_done: true)
  claim @mailboxes[core].count() == 0 and @tasks.loads.load(core) == 0

  @log.push(:paused(core, @mailboxes[core].count(), @tasks.count(core)))
  _ = @drain_calls(core)
  @move_next(@turn(core, :power_off))
}

// This and its helpers are inline, and run_batch passes each stage as a constant, so that each is
// compiled to a loop of its own. One loop for them all was much slower.
inline fn Machine.move_batch(edit self, core: Int, stage: Stage) -> Bool {
  proved require @is_at(core, stage) and moves_in_batches(stage)
  claim @has_run_batch(old self, core, stage, result)

  turn = @turn(core, stage)
  for done in 0..@batch_size {
    invariant @keeps_change(old self) and @is_in(turn) and @has_done(old self, core, stage, done)
    invariant @log.shows_at_most(old @log, moves: done, drains: 0)
    invariant @has_given_homes(old self) and @has_moved_once(old self)

    if @has_moved_all(turn) { return true }
    @move_next(turn)
  }

  @has_moved_all(turn)
}

inline fn Machine.turn(self, core: Int, stage: Stage) -> Turn {
  proved require @is_at(core, stage)
  claim @is_in(result) and result.core == core and result.stage == stage

  homes = if not @cores.is_going_to(:resume) {
    0
  } else if stage == :return_tasks {
    @tasks.homes.count(core)
  } else {
    @interrupts.homes.count(core)
  }

  Turn {
    core,
    stage,
    gives_home: @cores.is_going_to(:suspend),
    homes,
    has_review: @cores.is_last_turn(),
  }
}

// Makes the stage's next move, if it has one, and puts that in the journal and the log. A stage
// that returns items looks at just one, which may stay where it is.
inline fn Machine.move_next(edit self, turn: Turn) {
  proved require @is_in(turn) and (moves_in_batches(turn.stage) or turn.stage == :power_off)
  claim @keeps_change(old self) and @is_in(turn) and @has_done(old self, turn.core, turn.stage, 1)
  claim @log.shows_at_most(old @log, moves: 1, drains: 0)
  claim @has_given_homes(old self) and @has_moved_once(old self)
  claim turn.stage != :power_off or @tasks.loads.load(turn.core) == 0
  claim identical(@mailboxes, old @mailboxes)

  Turn { core, stage, gives_home, .. } = turn
  proof if stage is :move_tasks | :redirect_interrupts | :power_off { members_are_closed(self) }
  spec before = @snapshot()
  next: JournalEntry? = match stage {
    // The running task is first in its queue, and stays until the final pause.
    :move_tasks => @tasks.evict_second(core, gives_home).map(move => :task(move))
    :power_off => @tasks.evict_first(core, gives_home, is_running: true).map(move => :task(move))
    :move_timers => @timers.evict(core).map(((timer, to)) => :timer(timer, u32(core), u32(to)))
    :redirect_interrupts =>
      @interrupts.evict_first(core, gives_home, is_running: false).map(move => :interrupt(move))
    :return_interrupts =>
      return_next(edit @interrupts, edit @homes_seen, turn).map(move => :interrupt(move))
    :return_tasks => return_next(edit @tasks, edit @homes_seen, turn).map(move => :task(move))
    else => panic("no other stage moves an item")
  }

  entry = next else {
    proof nothing_has_moved(before, @snapshot())
    return
  }

  @journal.push(entry)
  proof move_can_be_undone(before, @snapshot(), entry)
  match entry {
    :task(move) => @log.report(:task(move.id), move)
    :timer(timer, from, to) => @log.push(:moved(:timer(timer), from, to))
    :interrupt(move) => @log.report(:interrupt(move.id), move)
  }
}

// The claims judge this by work_left, so the two are kept apart.
inline fn Machine.has_moved_all(self, turn: Turn) -> Bool {
  proved require @is_in(turn) and moves_in_batches(turn.stage)
  claim result == (@work_left(turn.core, turn.stage) == 0)

  match turn.stage {
    :move_tasks => @tasks.count(turn.core) <= 1
    :move_timers => @timers.count(turn.core) == 0
    :redirect_interrupts => @interrupts.count(turn.core) == 0
    :return_interrupts => has_returned_all(@interrupts, @homes_seen, turn)
    :return_tasks => has_returned_all(@tasks, @homes_seen, turn)
    else => panic("no other stage moves items in batches")
  }
}

// A resume first brings a core what has its home there. The review of the displaced comes after.
inline fn return_next<Kind>(
  edit roster: Roster<Kind>,
  edit homes_seen: Size,
  turn: Turn,
) -> Move<Kind>? {
  if homes_seen < turn.homes {
    homes_seen += 1
    return roster.bring_home(turn.core, rank: homes_seen - 1)
  }

  if turn.has_review { roster.review_next() } else { none }
}

inline fn has_returned_all<Kind>(roster: Roster<Kind>, homes_seen: Size, turn: Turn) -> Bool {
  homes_seen >= turn.homes and (not turn.has_review or roster.is_reviewed())
}
