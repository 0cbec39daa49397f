// A simulated machine whose cores can be taken offline and brought back, singly or as a set.
// Whatever lives on a core is moved away in batches, by ordered stages, and is put back if a stage
// fails.
//
// Cores are numbered from 0. A call that fails with a Refusal changes nothing.

pub module

part src/changes, src/steps, src/stage_work, src/rollback, src/marks
part src/rules, src/rollback_rules, src/home_rules

import ./src/arena { Id }
import ./src/core_set
import ./src/event_log { EventLog, Sighting }
import ./src/events
import ./src/homes { unless_in }
import ./src/lifecycle { Lifecycle }
import ./src/limits { next_number, too_many_items, too_many_numbers }
import ./src/loads { Loads }
import ./src/mailbox { Mailbox }
import ./src/refusal
import ./src/roster { Move, Resident, Roster, home_on_leaving }
import ./src/stages { basis }
import ./src/timers { Timers }

pub type Call = events.Call
pub type Change = lifecycle.Change
pub type CoreCount = loads.CoreCount
pub type CoreIter = core_set.CoreIter
pub type CoreSet = core_set.CoreSet
pub type CoreState = stages.CoreState
pub type Event = events.Event
pub type Fired = timers.Fired
pub type Goal = stages.Goal
pub type Interrupt = events.Interrupt
pub type InterruptId = arena.Id<Interrupt>
pub type Item = events.Item
pub type Outcome = lifecycle.Outcome
pub type Refusal = refusal.Refusal
pub type Stage = stages.Stage
pub type Task = events.Task
pub type TaskId = arena.Id<Task>
pub type Timer = events.Timer
pub type TimerId = arena.Id<Timer>

// The most calls, tasks, timers or interrupts that one step handles.
pub type BatchSize = Int where it >= 1

// The claims below are written in the words of src/rules.stet, src/rollback_rules.stet and
// src/home_rules.stet. Those on every method also cover any that's added later.
pub type Machine {
  cores: Lifecycle,
  tasks: Roster<Task>,
  timers: Timers,
  interrupts: Roster<Interrupt>,
  mailboxes: List<Mailbox>,
  calls_sent: Int = 0,
  log: EventLog = EventLog.new(),
  journal: List<JournalEntry> = [],  // What the latest change has moved, oldest first.
  // Where each item was when the latest change began. See src/rollback_rules.stet.
  origins: ProofOnly<SpecMap<Item, Sighting>> = proof_only(SpecMap<Item, Sighting>()),
  fault: Fault? = none,
  // How many of a core's homes the current stage of a resume has been through.
  homes_seen: Size = 0,
  pub readonly batch_size: BatchSize,
  // Permits every core, online or not.
  pub readonly all_cores: CoreSet,
}
  claim @tasks.is_valid() and @timers.is_valid() and @interrupts.is_valid()
  claim @mailboxes.size == @cores.states.size
  // Work is placed on open cores, and those are exactly the ones that are online.
  claim is_open_where_online(@tasks.loads, @cores.states)
  claim is_open_where_online(@timers.loads, @cores.states)
  claim is_open_where_online(@interrupts.loads, @cores.states)
  // An offline core owns nothing.
  claim is_empty_where_offline(@tasks.loads, @cores.states)
  claim is_empty_where_offline(@timers.loads, @cores.states)
  claim is_empty_where_offline(@interrupts.loads, @cores.states)
  claim every core, state in @cores.states { state != :offline or @mailboxes[core].count() == 0 }
  // What a stage has cleared off a leaving core stays off, so little is left for the final pause.
  claim every core, mailbox in @mailboxes {
    (not has_passed(@cores, core, :drain_calls) or mailbox.count() <= @batch_size)
      and (not has_passed(@cores, core, :move_tasks) or @tasks.loads.load(core) <= 1)
      and (not has_passed(@cores, core, :move_timers) or @timers.loads.load(core) == 0)
      and (not has_passed(@cores, core, :redirect_interrupts) or @interrupts.loads.load(core) == 0)
  }
  // No change ends before it has returned what was displaced.
  claim is_review_on_track(@tasks, @cores, :return_tasks)
  claim is_review_on_track(@interrupts, @cores, :return_interrupts)
  // No online core is left as a home, and a resume overlooks nothing that has one in its set.
  claim @has_homes_away(@tasks) and @has_homes_away(@interrupts)
  claim @is_homecoming_on_track(@tasks, :return_tasks)
  claim @is_homecoming_on_track(@interrupts, :return_interrupts)
  claim if @cores.is_going_to(:suspend) {
    is_outside_if_homed(@tasks, @cores.members) and is_outside_if_homed(@interrupts, @cores.members)
  }
  // Nothing waits for a core that's faulty and offline.
  claim @has_no_retired_home(@tasks) and @has_no_retired_home(@interrupts)
  // Only a caller marks a core, no mark is lost, and no restoration or resume brings one back.
  claim every method except [mark_faulty] { @cores.faulty == old @cores.faulty }
  claim every method { @cores.keeps_faulty_off(old @cores) }
  // Only these change a home, and each says how.
  claim every pub method except [
    mark_faulty,
    end_task,
    set_task_cores,
    remove_interrupt,
    set_interrupt_cores,
    step,
    finish,
    remove_core,
    restore_core,
    suspend,
    resume,
  ] { @has_same_homes(old self) }
  // The journal has all that a rollback needs.
  claim @can_roll_back()
  claim every method except [
    begin_change,
    begin,
    begin_suspend,
    begin_resume,
    remove_core,
    restore_core,
    suspend,
    resume,
    set_task_cores,
    set_interrupt_cores,
  ] {
    every item: Item {
      (old self).core_of(item) is none or @origin(item) == (old self).origin(item)
    }
  }
  // A fault is still ahead of its change, and a rollback has none.
  claim if @fault is some(fault) {
    @cores.change is some(change)
      and change.failed is none
      and fault.stage.goal == basis(change.goal)
      and @cores.members.includes(fault.core else @cores.lowest)
      and not has_passed(@cores, fault.core else @cores.lowest, fault.stage)
  }
  // The log has shown every move, and each displaced item has a notice that names its present core.
  claim @is_all_reported()
  claim every method except [spawn_task, arm_timer, add_interrupt] {
    EventLog.introduce never called
  }
  claim every method except [take_log] { (old @log.events).is_prefix_of(@log.events) }
  // Nothing is lost or made up, except by the calls that are meant to.
  claim every method except [spawn_task, end_task, set_task_cores] {
    @tasks.has_same_residents((old self).tasks)
  }
  claim every method except [arm_timer, cancel_timer, fire_timers] {
    @timers.has_same_deadlines((old self).timers)
  }
  claim every method except [add_interrupt, remove_interrupt, set_interrupt_cores] {
    @interrupts.has_same_residents((old self).interrupts)
  }
  claim every core, mailbox in @mailboxes {
    every call in mailbox.items() { call.to == core }
  }
  claim every method except [send_call, run_calls, take_log] { @has_same_calls(old self) }
  // Work goes only to online cores, and to permitted ones if it can. The exceptions run many steps.
  claim every method except [finish, remove_core, restore_core, suspend, resume] {
    @has_placed_well(old self)
  }
  // Each step brings a change nearer its end, and nothing that's done between steps sets it back.
  // mark_faulty claims that for itself.
  claim every pub method except [
    mark_faulty,
    begin,
    begin_suspend,
    begin_resume,
    step,
    fail_stage,
    finish,
    remove_core,
    restore_core,
    suspend,
    resume,
  ] {
    @keeps_change(old self) and @backlog() <= (old self).backlog()
  }
  // Nothing that's done between steps lets a change move an item a second time.
  claim every pub method except [
    begin,
    begin_suspend,
    begin_resume,
    step,
    finish,
    remove_core,
    restore_core,
    suspend,
    resume,
  ] {
    every item: Item { not @may_move(item) or (old self).may_move(item) }
  }
  // The batch that steps keep to is the one that the caller chose, and all_cores stays all of them.
  claim every method { @batch_size == old @batch_size }
  claim every core: Int {
    @all_cores.includes(core) == (0 <= core < @cores.states.size)
  }
  // A request that's refused changes nothing.
  claim every pub method {
    if fails { identical(self, old self) }
  }

// Every core starts online.
pub fn Machine.new(core_count: CoreCount, batch_size: BatchSize = 32) -> Machine {
  claim never panics
  claim result.cores.states.size == core_count and result.batch_size == batch_size
  claim result.cores.change is none and every state in result.cores.states { state == :online }
  claim every item: Item { result.core_of(item) is none }
  claim every core: Int { not result.cores.is_faulty(core) }

  Machine {
    cores: Lifecycle.new(core_count),
    tasks: Roster.new(core_count),
    timers: Timers.new(core_count),
    interrupts: Roster.new(core_count),
    mailboxes: List.filled(core_count, Mailbox.new()),
    batch_size,
    all_cores: CoreSet.range(0, core_count),
  }
}

pub fn Machine.core_count(self) -> Size {
  claim never panics

  @cores.states.size
}

// Returns the events since the last call, oldest first. The log grows until it's taken.
pub fn Machine.take_log(edit self) -> List<Event> {
  claim never panics
  claim result == old @log.events and @log.events == []
  claim identical(self, Machine { ..old self, log: @log })

  @log.take_all()
}

// Tasks

// Queues a new task on the permitted online core that has the fewest. If none of them is online, it
// goes to another core, with a notice, until one is.
pub fn Machine.spawn_task(edit self, take permitted: CoreSet) -> TaskId fails Refusal {
  claim never panics except [too_many_items, too_many_numbers]
  claim succeeds == @can_permit(permitted)
  claim if succeeds {
    (old self).core_of_task(result) is none
      and @tasks.has_only_set((old self).tasks, result, permitted)
  }

  @check_cores(permitted)
  move = @tasks.add(permitted)
  @origins = proof_only(@origins.without(:task(move.id)))
  @log.introduce(:task(move.id), proof_only(move.to))
  @log.report(:task(move.id), move)
  proof nothing_has_moved((old self).snapshot(), @snapshot())
  move.id
}

pub fn Machine.end_task(edit self, task: TaskId) fails Refusal {
  claim never panics except [too_many_items]
  claim succeeds == ((old self).core_of_task(task) is not none)
  claim if succeeds { @tasks.has_only_set((old self).tasks, task, none) }
  claim if succeeds { @has_only_lost_home(old self, :task(task)) }

  if not @tasks.remove(task) { fail :no_such_task }

  // This spares the prover a long search.
  proof nothing_has_moved((old self).snapshot(), @snapshot())
}

// Replaces a task's permitted cores. It moves only if they leave out its own core and include one
// that's online. Either way, it loses its home.
pub fn Machine.set_task_cores(edit self, task: TaskId, take permitted: CoreSet) fails Refusal {
  claim never panics except [too_many_items]
  claim succeeds == (@can_permit(permitted) and (old self).core_of_task(task) is not none)
  claim if succeeds { identical(@origins, (old @origins).without(:task(task))) }
  claim if succeeds and @tasks.find(task) is some(found) and not permitted.includes(found.core) {
    @log.events.size > old @log.events.size
      and @log.events.last() == :displaced(:task(task), found.core)
  }

  claim if succeeds { @tasks.has_only_set((old self).tasks, task, permitted) }
  claim if succeeds { @has_only_lost_home(old self, :task(task)) }

  @check_cores(permitted)
  move = @tasks.set_permitted(task, permitted) else fail :no_such_task
  @origins = proof_only(@origins.without(:task(task)))
  @log.report(:task(task), move)
  proof nothing_has_moved((old self).snapshot(), @snapshot())
}

// Sends the running task to the back of its queue, and returns the one that runs next.
pub fn Machine.switch_task(edit self, core: Int) -> TaskId? fails Refusal {
  claim never panics except [too_many_items]
  claim succeeds == @has_core(core)

  @check_core(core)
  @tasks.rotate(core)
}

// Returns none if the task has ended.
pub fn Machine.core_of_task(self, task: TaskId) -> Int? {
  claim never panics
  claim result == @core_of(:task(task))
  claim if result is some(core) { @cores.states.get(core) is some(:online | :closed) }

  @tasks.core_of(task)
}

// Returns the core that a suspend moved this task off, and that a resume will bring it back to. A
// task has no home once that core is back, or is faulty and offline. Nor has one that has since
// been given permitted cores again, or has ended.
pub fn Machine.home_of_task(self, task: TaskId) -> Int? {
  claim never panics
  claim result == @home_of(:task(task))

  @tasks.home_of(task)
}

// Returns a core's run queue, which starts with the task that's running.
pub fn Machine.tasks_on(self, core: Int) -> List<TaskId> fails Refusal {
  claim never panics except [too_many_items]
  claim succeeds == @has_core(core)
  claim if succeeds {
    result.all_distinct(task => task)
      and every task: TaskId { result.has(task) == (@core_of_task(task) == core) }
  }

  @check_core(core)
  @tasks.list(core)
}

// Timers

// Arms a timer on this core, or if it isn't online, on the online core that has the fewest. The
// machine has no clock, so a deadline is in whatever unit you pass to fire_timers.
pub fn Machine.arm_timer(edit self, core: Int, deadline: Int) -> TimerId fails Refusal {
  claim never panics except [too_many_items, too_many_numbers]
  claim succeeds == @has_core(core)
  claim if succeeds {
    (old self).core_of_timer(result) is none
      and @timers.find(result)?.deadline == deadline
      and @timers.keeps_others((old self).timers, result)
  }

  @check_core(core)
  timer = @timers.arm(core, deadline)
  @origins = proof_only(@origins.without(:timer(timer)))
  @log.introduce(:timer(timer), proof_only(@timers.find(timer)?.core else 0))

  // This spares the prover a long search.
  proof nothing_has_moved((old self).snapshot(), @snapshot())
  timer
}

pub fn Machine.cancel_timer(edit self, timer: TimerId) fails Refusal {
  claim never panics except [too_many_items]
  claim succeeds == ((old self).core_of_timer(timer) is not none)
  claim @core_of_timer(timer) is none and @timers.keeps_others((old self).timers, timer)

  if not @timers.cancel(timer) { fail :no_such_timer }

  // This spares the prover a long search.
  proof nothing_has_moved((old self).snapshot(), @snapshot())
}

// Removes and returns every timer that's due, by deadline and then in the order they were armed.
pub fn Machine.fire_timers(edit self, now: Int) -> List<Fired> {
  claim never panics except [too_many_items]
  claim @timers.has_fired((old self).timers, result)
  claim every fired in result { fired.deadline <= now }
  claim every timer: TimerId {
    if @timers.find(timer) is some(armed) { armed.deadline > now }
  }

  @timers.fire(now)
}

// Returns none if the timer has fired or been canceled.
pub fn Machine.core_of_timer(self, timer: TimerId) -> Int? {
  claim never panics
  claim result == @core_of(:timer(timer))
  claim if result is some(core) { @cores.states.get(core) is some(:online | :closed) }

  @timers.core_of(timer)
}

// Returns a core's timers in the order that they'll fire.
pub fn Machine.timers_on(self, core: Int) -> List<TimerId> fails Refusal {
  claim never panics
  claim succeeds == @has_core(core)
  claim if succeeds {
    result.all_distinct(timer => timer)
      and every timer: TimerId { result.has(timer) == (@core_of_timer(timer) == core) }
  }

  @check_core(core)
  @timers.list(core)
}

// Interrupts
//
// A Roster does the work for these and for tasks. The methods are written out for each kind because
// callers get a type of id and a refusal for each, and the claims name the field that changes.

// Routes a new interrupt line to a core. Interrupts are placed by the same rules as tasks.
pub fn Machine.add_interrupt(edit self, take permitted: CoreSet) -> InterruptId fails Refusal {
  claim never panics except [too_many_items, too_many_numbers]
  claim succeeds == @can_permit(permitted)
  claim if succeeds {
    (old self).core_of_interrupt(result) is none
      and @interrupts.has_only_set((old self).interrupts, result, permitted)
  }

  @check_cores(permitted)
  move = @interrupts.add(permitted)
  @origins = proof_only(@origins.without(:interrupt(move.id)))
  @log.introduce(:interrupt(move.id), proof_only(move.to))
  @log.report(:interrupt(move.id), move)
  proof nothing_has_moved((old self).snapshot(), @snapshot())
  move.id
}

pub fn Machine.remove_interrupt(edit self, interrupt: InterruptId) fails Refusal {
  claim never panics except [too_many_items]
  claim succeeds == ((old self).core_of_interrupt(interrupt) is not none)
  claim if succeeds {
    @interrupts.has_only_set((old self).interrupts, interrupt, none)
  }

  claim if succeeds { @has_only_lost_home(old self, :interrupt(interrupt)) }

  if not @interrupts.remove(interrupt) { fail :no_such_interrupt }

  // This spares the prover a long search.
  proof nothing_has_moved((old self).snapshot(), @snapshot())
}

pub fn Machine.set_interrupt_cores(edit self, interrupt: InterruptId, take permitted: CoreSet)
    fails Refusal {
  claim never panics except [too_many_items]
  claim succeeds == (@can_permit(permitted) and (old self).core_of_interrupt(interrupt) is not none)
  claim if succeeds {
    identical(@origins, (old @origins).without(:interrupt(interrupt)))
  }

  claim if succeeds
      and @interrupts.find(interrupt) is some(found)
      and not permitted.includes(found.core) {
    @log.events.size > old @log.events.size
      and @log.events.last() == :displaced(:interrupt(interrupt), found.core)
  }

  claim if succeeds {
    @interrupts.has_only_set((old self).interrupts, interrupt, permitted)
  }

  claim if succeeds { @has_only_lost_home(old self, :interrupt(interrupt)) }

  @check_cores(permitted)
  move = @interrupts.set_permitted(interrupt, permitted) else fail :no_such_interrupt
  @origins = proof_only(@origins.without(:interrupt(interrupt)))
  @log.report(:interrupt(interrupt), move)
  proof nothing_has_moved((old self).snapshot(), @snapshot())
}

// Returns none if the interrupt has been removed.
pub fn Machine.core_of_interrupt(self, interrupt: InterruptId) -> Int? {
  claim never panics
  claim result == @core_of(:interrupt(interrupt))
  claim if result is some(core) { @cores.states.get(core) is some(:online | :closed) }

  @interrupts.core_of(interrupt)
}

pub fn Machine.home_of_interrupt(self, interrupt: InterruptId) -> Int? {
  claim never panics
  claim result == @home_of(:interrupt(interrupt))

  @interrupts.home_of(interrupt)
}

pub fn Machine.interrupts_on(self, core: Int) -> List<InterruptId> fails Refusal {
  claim never panics except [too_many_items]
  claim succeeds == @has_core(core)
  claim if succeeds {
    result.all_distinct(interrupt => interrupt) and every interrupt: InterruptId {
      result.has(interrupt) == (@core_of_interrupt(interrupt) == core)
    }
  }

  @check_core(core)
  @interrupts.list(core)
}

// Cross-core calls

// Queues a call for the core `to`. No other core can run it, so it's never moved. A closed core
// takes calls only while it has less than a batch, which keeps the final pause short, and otherwise
// this fails with mailbox_full. run_calls makes room. A step may not, and may turn the core off.
pub fn Machine.send_call(edit self, from: Int, to: Int) -> Call fails Refusal {
  claim never panics except [too_many_numbers]
  claim succeeds
    == (@cores.states.get(from) is some(:online | :closed) and (old self).takes_calls(to))
  claim if succeeds {
    result == Call { number: @calls_sent, from, to }
      and @calls_sent == old @calls_sent + 1
      and @has_only_set_calls(old self, to, (old self).pending(to) + [result])
  }

  if @state_of(from) == :offline { fail :core_offline(from) }
  match @state_of(to) {
    :offline => fail :core_offline(to)
    :closed => if @mailboxes[to].count() >= @batch_size { fail :mailbox_full(to) }
    :online => {}
  }

  @calls_sent = next_number(@calls_sent)
  call = Call { number: @calls_sent, from, to }
  @mailboxes[to].push(call)
  call
}

// Removes and returns a core's pending calls, oldest first. Those that it runs on its way offline
// are in the log instead, as `drained` events.
pub fn Machine.run_calls(edit self, core: Int) -> List<Call> fails Refusal {
  claim never panics
  claim succeeds == @has_core(core)
  claim if succeeds {
    result == (old self).pending(core) and @has_only_set_calls(old self, core, [])
  }

  @check_core(core)
  @mailboxes[core].take_all()
}

pub fn Machine.calls_on(self, core: Int) -> List<Call> fails Refusal {
  claim never panics
  claim succeeds == @has_core(core)
  claim if succeeds { result == @pending(core) }

  @check_core(core)
  @mailboxes[core].list()
}

// Helpers

fn Machine.check_core(self, core: Int) fails Refusal { _ = @cores.state_of(core) }

fn Machine.check_cores(self, permitted: CoreSet) fails Refusal {
  claim succeeds == @can_permit(permitted)

  if permitted.first_from(0) is none { fail :no_permitted_core }
  if permitted.first_from(@core_count()) is some(core) {
    fail :no_such_core(permitted.last() else core)
  }
}
