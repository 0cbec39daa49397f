// Uses a machine at random while its cores come and go, and follows it with a plain model. The
// model learns of moves only from the log, judges each one, and has to agree with the machine
// afterward.
import hotplug { Call, Change, CoreCount, CoreSet, Event, Fault, Fired, Goal, Item, Machine, Stage }
import random { Rng }
import ./requests { Request, some_request }

type Entry {
  item: Item,
  core: Int,
  permitted: List<Size>,
  deadline: Int? = none,
  has_notice: Bool = false,
  home: Int? = none,
  core_after_rollback: Int? = none,
  home_after_rollback: Int? = none,
}

// A stage's move, which a rollback has to undo. item is none once the caller has moved it again.
type Departure { item: Item?, from: Int, was_behind: Item? }

type Model {
  cores: List<Size>,
  online: List<Size>,         // As of the start of the current action.
  entries: List<Entry> = [],  // Each core's tasks and interrupts are in the order of its queues.
  calls: List<Call> = [],
  faulty: Set<Int> = Set(),
  departures: List<Departure> = [],
  owed_notice: Event? = none,   // What the log has to say next.
  homecomers: List<Item> = [],  // Whatever has a home, in the order of going there.
  // These are about the latest change.
  goal: Goal = :remove,
  members: List<Size> = [],
  moved: Set<Item> = Set(),
  online_at_start: List<Size> = [],
}

fn Model.entry(self, item: Item) -> edit Entry {
  @entries.first_where(entry => entry.item == item) else panic("the log names only live items")
}

table kind_of(item: Item) -> Str {
  :task(_)      => "task"
  :timer(_)     => "timer"
  :interrupt(_) => "interrupt"
}

fn Model.candidates(self, permitted: [Size]) -> List<Size> {
  preferred = @online.filter(core => permitted.has(core))
  if preferred.is_empty() { @online } else { preferred }
}

fn Model.best_core(self, item: Item, permitted: [Size]) -> Int {
  peers = @entries.filter(entry => kind_of(entry.item) == kind_of(item))
  candidates = @candidates(permitted)
  candidates.min_by(core => peers.count(peer => peer.core == core)) else panic("a core is online")
}

fn Model.queue(self, kind: Str, core: Int) -> List<Item> {
  @entries
    .filter(entry => entry.core == core and kind_of(entry.item) == kind)
    .map(each => each.item)
}

fn Model.position(self, item: Item) -> Int? { @entries.find_where(entry => entry.item == item) }

fn Model.take_entry(edit self, item: Item) -> Entry {
  @entries.remove(@position(item) else panic("the log names only live items"))
}

fn Model.place(edit self, item: Item, take permitted: List<Size>) {
  @entries.push(Entry { item, core: @best_core(item, permitted), permitted })
  @owe_notice(item)
}

// Whenever an item is placed, moved or given other cores, the log says if it is or was displaced.
fn Model.owe_notice(edit self, item: Item) {
  Entry { core, permitted, has_notice, .. } = @entry(item)
  if not permitted.has(core) {
    @owed_notice = :displaced(item, core)
  } else if has_notice {
    @owed_notice = :regained(item, core)
  }
}

fn Model.is_member(self, core: Int?) -> Bool { @members.any(member => member == core) }

// What a resume has yet to bring home of this kind, lowest core first.
fn Model.away_from_home(self, kind: Str) -> List<Entry> {
  @homecomers
    .filter(item => kind_of(item) == kind and @position(item) is not none)
    .map(item => @entry(item))
    .filter(entry => @is_member(entry.home) and entry.home != entry.core)
    .sorted_by(entry => entry.home else 0)
}

// Says where a stage has to move this item, given that it has moved it.
fn Model.destination(self, item: Item, change: Change) -> Int {
  Entry { core, permitted, .. } = @entry(item)
  if change.stage.goal == :remove {
    expect core == change.core
  } else if is_going_to(:resume, change) and @away_from_home(kind_of(item)).first() is some(next) {
    expect next.item == item and next.home == change.core
    return change.core
  } else {
    expect not permitted.has(core) and permitted.any(other => @is_member(other))
  }

  @best_core(item, permitted)
}

fn is_going_to(goal: Goal, change: Change) -> Bool { change.goal == goal and change.failed is none }

fn Model.give_home(edit self, item: Item, was_running: Bool) {
  edit entry = @entry(item)
  if item is :timer(_) or entry.home is not none or not entry.permitted.has(entry.core) { return }
  entry.home = entry.core
  @homecomers.retain(other => other != item)
  @homecomers.insert(if was_running { 0 } else { @homecomers.size }, item)
}

// Not even a rollback gives these homes back.
fn Model.take_homes_on(edit self, core: Int) {
  for edit entry in @entries {
    if entry.home == core { entry.home = none }
    if entry.home_after_rollback == core { entry.home_after_rollback = none }
  }
}

fn Model.move_to_back(edit self, item: Item, to: Int, change: Change?) {
  Entry { core, permitted, .. } = @entry(item)
  stage = change?.stage
  if change is some(current) {
    expect to == @destination(item, current)
    if current.failed is none { expect @moved.add(item) }
    if is_going_to(:suspend, current) { @give_home(item, was_running: stage == :power_off) }
  } else {
    expect to == @best_core(item, permitted)
  }

  queue = @queue(kind_of(item), core)
  was_behind = queue.get((queue.find(item) else panic("it's in its queue")) - 1)
  if stage == :move_tasks { expect was_behind == queue[0] }
  if stage is not none { @departures.push(Departure { item, from: core, was_behind }) }
  entry = @take_entry(item)
  @entries.push(Entry { ..entry, core: to })
}

fn Model.forget_departures(edit self, item: Item) {
  for edit departure in @departures {
    if departure.item == item { departure.item = none }
  }
}

// Works out one batch of undoing for itself, and returns the moves that the log has to show.
fn Model.undo_batch(edit self, batch_size: Int) -> List<Event> {
  var moves = List<Event>()
  for _ in 0..batch_size {
    departure = @departures.pop() else break
    item = departure.item else continue
    if @position(item) is none { continue }
    if not @candidates(@entry(item).permitted).has(departure.from) { continue }

    entry = @take_entry(item)
    ahead = @entries.find_where(
      other => other.item == departure.was_behind and other.core == departure.from
    )

    @entries.insert((ahead else -1) + 1, Entry { ..entry, core: departure.from })
    moves.push(:moved(item, entry.core, departure.from))
  }

  moves
}

// change is as it was before the step, or none if the action wasn't a step.
fn Model.follow(edit self, event: Event, change: Change?) {
  is_notice = event is :displaced(_, _) | :regained(_, _)
  expect @owed_notice.take() == if is_notice { event } else { none }
  match event {
    :began(_, goal) => {
      @goal = goal
      @online_at_start = @online
      @departures.clear()
      @moved.clear()
      for edit entry in @entries {
        entry.core_after_rollback = entry.core
        entry.home_after_rollback = entry.home
      }
    }
    :drained(call) => {
      expect @calls.first_where(pending => pending.to == call.to) == call
      @calls.retain(pending => pending != call)
    }
    :moved(item, from, to) => {
      expect @candidates(@entry(item).permitted).has(to)
      if change?.stage != :undo_moves {
        expect @entry(item).core == from
        @move_to_back(item, to, change)
      }

      @owe_notice(item)
    }
    :displaced(item, _) => {
      expect not @entry(item).permitted.any(core => @online.has(core))
      @entry(item).has_notice = true
    }
    :regained(item, _) => @entry(item).has_notice = false
    :ended(_, :rolled_back(_)) => for edit entry in @entries {
      expect entry.core_after_rollback is none or entry.core_after_rollback == entry.core
      entry.home = entry.home_after_rollback
    }
    :ended(_, :completed) => if @goal is :restore | :resume {
      for at in 0..@entries.size {
        if not @is_member(@entries[at].home) { continue }
        expect @goal == :restore or @entries[at].home == @entries[at].core
        @entries[at].home = none
      }
    }
    else => {}
  }
}

fn Model.compare(self, machine: Machine) {
  expect not @online.is_empty() and @owed_notice is none
  for core in @cores {
    tasks = machine.tasks_on(core).map(id => Item.task(id))
    timers = machine.timers_on(core).map(id => Item.timer(id))
    interrupts = machine.interrupts_on(core).map(id => Item.interrupt(id))
    calls = machine.calls_on(core)
    expect tasks == @queue("task", core) and interrupts == @queue("interrupt", core)
    expect timers == @queue("timer", core).sorted_by(timer => @firing_order(timer))
    expect calls == @calls.filter(call => call.to == core)
    expect machine.is_faulty(core) == @faulty.has(core)
    if machine.state_of(core) == :offline {
      expect (tasks + timers + interrupts).is_empty() and calls.is_empty()
    }
  }

  for entry in @entries {
    expect entry.home == match entry.item {
      :task(id) => machine.home_of_task(id)
      :timer(_) => none
      :interrupt(id) => machine.home_of_interrupt(id)
    }

    expect entry.has_notice == not entry.permitted.has(entry.core)
    if machine.change() is none { expect @candidates(entry.permitted).has(entry.core) }
  }
}

fn Model.turn_after(self, change: Change) -> (Stage, Int) {
  if @members.first_where(core => core > change.core) is some(next) { return (change.stage, next) }
  (Stage.all[Int(change.stage) + 1], @members[0])
}

fn Model.firing_order(self, item: Item) -> (Int, Int) {
  :timer(timer) = item else panic("it's a timer")
  (@entry(item).deadline else panic("a timer has a deadline"), timer.number)
}

type Trial {
  machine: Machine,
  model: Model,
  rng: Rng,
  favorites: List<Size>,
  has_marks: Bool,
  // The current change's, with its core and the batches that its stage has left.
  fault: Fault? = none,
}

// Most actions are about a few cores, or on a large machine they would seldom meet.
fn Trial.some_core(edit self) -> Size {
  cores = if @rng.below(8) == 0 { @model.cores } else { @favorites }
  cores[@rng.below(cores.size)]
}

fn Trial.some_cores(edit self) -> List<Size> {
  if @rng.below(4) == 0 { return @model.cores }
  List.filled_by(1 + @rng.below(2), _ => @some_core())
}

fn Trial.add_item(edit self, now: Int) {
  permitted = @some_cores()
  match @rng.below(3) {
    0 => @model.place(:task(@machine.spawn_task(CoreSet.of(permitted))), permitted)
    1 => @model.place(:interrupt(@machine.add_interrupt(CoreSet.of(permitted))), permitted)
    else => {
      deadline = now + @rng.below(200)
      item = Item.timer(@machine.arm_timer(permitted[0], deadline))
      core = @model.best_core(item, permitted[..1])
      @model.entries.push(Entry { item, core, permitted: @model.cores, deadline })
    }
  }
}

fn Trial.remove_item(edit self) {
  item = @rng.choice(@model.entries)?.item else return
  @model.entries.retain(entry => entry.item != item)
  match item {
    :task(id) => @machine.end_task(id)
    :timer(id) => @machine.cancel_timer(id)
    :interrupt(id) => @machine.remove_interrupt(id)
  }
}

// It favors what a stage has just moved, and may send that away and back before the rollback.
fn Trial.change_permitted(edit self) {
  item = @rng.choice(@model.entries)?.item else return
  latest = @model.departures.last()?.item else item
  chosen = if @rng.below(2) == 0 and @model.position(latest) is not none { latest } else { item }
  for _ in 0..=@rng.below(4) { @give_other_cores(chosen) }
}

fn Trial.give_other_cores(edit self, item: Item) {
  permitted = @some_cores()
  match item {
    :task(id) => @machine.set_task_cores(id, CoreSet.of(permitted))
    :timer(_) => return
    :interrupt(id) => @machine.set_interrupt_cores(id, CoreSet.of(permitted))
  }

  @model.entry(item).permitted = permitted
  @model.entry(item).home = none
  @model.entry(item).core_after_rollback = none
  @model.entry(item).home_after_rollback = none
  core = @model.entry(item).core
  if permitted.has(core) or not permitted.any(other => @model.online.has(other)) {
    @model.owe_notice(item)
    expect @follow_log().all(event => event is not :moved(_, _, _))
  } else {
    @model.forget_departures(item)
    expect @follow_log().count(event => event is :moved(_, _, _)) == 1
  }
}

fn Trial.switch_task(edit self) {
  core = @some_core()
  if @model.queue("task", core).first() is some(running) {
    entry = @model.take_entry(running)
    @model.entries.push(entry)
  }

  expect @machine.switch_task(core).map(id => Item.task(id)) == @model.queue("task", core).first()
}

fn Trial.fire_timers(edit self, now: Int) {
  var due = List<Fired>()
  for entry in @model.entries {
    if entry.item is :timer(timer) and entry.deadline is some(deadline) and deadline <= now {
      due.push(Fired { timer, deadline, core: entry.core })
    }
  }

  expect @machine.fire_timers(now) == due.sorted_by(fired => (fired.deadline, fired.timer.number))
  @model.entries.retain(entry => not due.any(fired => entry.item == :timer(fired.timer)))
}

fn Trial.send_call(edit self) {
  from = @some_core()
  to = @some_core()
  is_full = @model.calls.count(call => call.to == to) >= @machine.batch_size
  if [from, to].first_where(core => @machine.state_of(core) == :offline) is some(offline) {
    expect @machine.send_call(from, to) fails :core_offline(offline)
  } else if @machine.state_of(to) == :closed and is_full {
    expect @machine.send_call(from, to) fails :mailbox_full(to)
  } else {
    @model.calls.push(@machine.send_call(from, to))
  }
}

fn Trial.run_calls(edit self) {
  core = @some_core()
  expect @machine.run_calls(core) == @model.calls.filter(call => call.to == core)
  @model.calls.retain(call => call.to != core)
}

// It favors the cores of the latest change.
fn Trial.mark_faulty(edit self) {
  other = @some_core()
  core = if @rng.below(3) == 0 { other } else { @rng.choice(@model.members) else other }
  @machine.mark_faulty(core)
  expected: List<Event> = if @model.faulty.add(core) { [:marked_faulty(core)] } else { [] }
  expect @follow_log() == expected
}

// Half of the changes are given a fault.
fn Trial.begin_change(edit self) {
  core = @some_core()
  others = List.filled_by(@rng.below(6), _ => @some_core())
  var request = some_request(edit @rng, core, others, @model.online)
  if @rng.below(2) == 0 { request.add_fault(edit @rng, is_late: false) }

  Request { goal, members, fault } = request
  if @machine.change() is not none {
    expect request.begin(edit @machine) fails :change_under_way
  } else if @model.online == members {
    expect request.begin(edit @machine) fails :last_online_core(last) and last == members.last()
  } else if not @model.online.has(core)
      and members.first_where(each => @model.faulty.has(each)) is some(lowest) {
    expect request.begin(edit @machine) fails :core_faulty(named) and named == lowest
  } else {
    request.begin(edit @machine)
    @fault = fault.map(each => Fault { ..each, core: each.core else members[0] })
    expect @machine.changing_cores()?.iter().list() == members
    @model.members = members
    expect @follow_log() == [:began(members[0], goal), :entered(members[0], request.stages()[0])]
  }
}

fn Trial.fail_stage(edit self) {
  change = @machine.change() else {
    expect @machine.fail_stage() fails :no_change_under_way
    return
  }

  if change.failed is not none {
    expect @machine.fail_stage() fails :already_rolling_back
    return
  }

  outcome = @machine.fail_stage()
  @fault = none
  expect @follow_log() == @progress_since(change, has_failed: true, outcome)
}

// What the log has to say of a change that a step or a failure has just taken further.
fn Trial.progress_since(
  self,
  change: Change,
  has_failed: Bool,
  outcome: hotplug.Outcome?,
) -> List<Event> {
  Change { core, stage, .. } = change
  var events = List<Event>()
  if has_failed { events.push(:failed(core, stage)) }
  if @machine.change() is some(now) and now != change {
    events.push(:entered(now.core, now.stage))
    if now.failed is none { expect (now.stage, now.core) == @model.turn_after(change) }
  }

  if outcome is some(ending) {
    events.push(:ended(@model.members[0], ending))
    for other in @model.cores {
      has_changed = ending == :completed and @model.is_member(other)
      is_online = @model.online_at_start.has(other) != has_changed
      expect @machine.state_of(other) == if is_online { :online } else { :offline }
    }
  }

  events
}

fn Trial.step(edit self, change: Change) {
  stage = change.stage
  undone = if stage == :undo_moves { @model.undo_batch(@machine.batch_size) } else { [] }
  pause = @pause_of_step(change)
  would_bring_back_faulty = change.failed is none
    and change.goal is :restore | :resume
    and @model.faulty.has(change.core)
    and not @model.online.has(change.core)
  outcome = @machine.step()
  events = @follow_log(change)

  has_failed = events.has(:failed(change.core, stage))
  expect events.filter(is_progress) == pause + @progress_since(change, has_failed, outcome)

  moves = events.filter(event => event is :moved(_, _, _))
  if stage == :undo_moves { expect moves == undone }
  expect moves.size <= if stage == :power_off { 1 } else { @machine.batch_size }
  expect events.count(event => event is :drained(_)) <= @machine.batch_size

  // A stage fails only to keep a faulty core off, or if it has the fault, and then it neither ends
  // nor runs an extra batch.
  if would_bring_back_faulty {
    expect has_failed
    @fault = none
  } else if has_failed {
    expect @fault.take() is some(fault) and (fault.stage, fault.core) == (stage, change.core)
  } else if edit @fault is some(fault) and fault.stage == stage and fault.core == change.core {
    expect fault.after_batches > 1 and @machine.change() == change
    fault.after_batches -= 1
  }

  if outcome is not none { expect @fault is none }
}

// The `paused` event that the next step has to log, if it runs the final pause.
fn Trial.pause_of_step(self, change: Change) -> List<Event> {
  Change { core, stage, .. } = change
  if stage != :power_off or @fault == Fault { stage, after_batches: 0, core } { return [] }
  [:paused(core, @model.calls.count(call => call.to == core), @model.queue("task", core).size)]
}

fn is_progress(event: Event) -> Bool {
  event is :began(_, _) | :entered(_, _) | :paused(_, _, _) | :failed(_, _) | :ended(_, _)
}

fn Trial.follow_log(edit self, change: Change? = none) -> List<Event> {
  events = @machine.take_log()
  for event in events { @model.follow(event, change) }
  events
}

fn Trial.act_and_check(edit self, now: Int) {
  if @has_marks and @rng.below(150) == 0 {
    @mark_faulty()
    @check()
  }

  // A larger set takes more steps, so it gets more of them.
  match @rng.below(31 + 17 * max(@model.members.size, 1)) {
    0..=6 => @add_item(now)
    7 | 8 => @remove_item()
    9..=14 => @change_permitted()
    15..=17 => @switch_task()
    18 | 19 => @fire_timers(now)
    20..=25 => @send_call()
    26 | 27 => @run_calls()
    28 | 29 => @begin_change()
    30 => @fail_stage()
    else => if @machine.change() is some(change) { @step(change) } else { @begin_change() }
  }

  @check()
}

fn Trial.check(edit self) {
  expect @follow_log().all(event => event is :displaced(_, _))
  for core in @model.faulty.keys() {
    if @machine.state_of(core) == :offline { @model.take_homes_on(core) }
  }

  @model.online = @model.cores.filter(core => @machine.state_of(core) == :online)
  @model.compare(@machine)
}

fn run_history(edit rng: Rng, core_count: CoreCount, has_marks: Bool = false) {
  cores: List<Size> = List.filled_by(core_count, core => core)
  var favorites = copy cores
  rng.shuffle(edit favorites)
  favorites.truncate(5)

  machine = Machine.new(core_count, batch_size: 1 + rng.below(3))
  var trial = Trial { machine, model: Model { cores, online: cores }, rng, favorites, has_marks }
  for now in 0..1000 { trial.act_and_check(now) }
}

test "the rules hold whatever happens between the steps" (seed: u64) {
  var rng = random.new(seed)
  core_count = 1 + rng.below(5)
  run_history(edit rng, core_count)
}

test "they hold on larger machines too" (seed: u64) {
  set_time_limit(120s)
  var rng = random.new(seed)
  core_count = 6 + rng.below(if rng.below(4) == 0 { 130 } else { 12 })
  run_history(edit rng, core_count)
}

// Marks use cores up, so the histories above have none.
test "they hold while cores are marked as faulty" (seed: u64) {
  set_time_limit(120s)
  var rng = random.new(seed)
  core_count = 1 + rng.below(8)
  run_history(edit rng, core_count, has_marks: true)
}
