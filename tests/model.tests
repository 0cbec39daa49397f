// Uses a machine at random while its cores come and go, and follows it with a plain model. The
// model learns of moves only from the log, judges each one, and has to agree with the machine
// afterward.
import hotplug { Call, CoreSet, Event, Fault, Fired, Goal, Item, Machine, Stage }
import random { Rng }

type Entry {
  item: Item,
  core: Int,
  permitted: List<Size>,
  deadline: Int? = none,
  has_notice: Bool = false,
  core_after_rollback: Int? = none,
}

type Model {
  cores: List<Size>,
  online: List<Size>,  // As of the start of the current action.
  entries: List<Entry> = [],
  calls: List<Call> = [],
}

fn Model.entry(self, item: Item) -> edit Entry {
  @entries.first_where(entry => entry.item == item) else panic("the log names only live items")
}

table kind_of(item: Item) -> Str {
  :task(_)      => "task"
  :timer(_)     => "timer"
  :interrupt(_) => "interrupt"
}

fn Model.candidates(self, permitted: [Size]) -> List<Size> {
  preferred = @online.filter(core => permitted.has(core))
  if preferred.is_empty() { @online } else { preferred }
}

fn Model.best_core(self, item: Item, permitted: [Size]) -> Int {
  peers = @entries.filter(entry => kind_of(entry.item) == kind_of(item))
  candidates = @candidates(permitted)
  candidates.min_by(core => peers.count(peer => peer.core == core)) else panic("a core is online")
}

fn Model.place(edit self, item: Item, take permitted: List<Size>) {
  @entries.push(Entry { item, core: @best_core(item, permitted), permitted })
}

fn Model.follow(edit self, event: Event, is_undoing: Bool) {
  match event {
    :began(_, _) => for edit entry in @entries { entry.core_after_rollback = entry.core }
    :drained(call) => {
      expect @calls.first_where(pending => pending.to == call.to) == call
      @calls.retain(pending => pending != call)
    }
    :moved(item, from, to) => {
      permitted = @entry(item).permitted
      expect @entry(item).core == from and @candidates(permitted).has(to)
      expect is_undoing or to == @best_core(item, permitted)
      @entry(item).core = to
    }
    :displaced(item, core) => {
      expect @entry(item).core == core and not @entry(item).permitted.any(each => @online.has(each))
      @entry(item).has_notice = true
    }
    :regained(item, core) => {
      expect @entry(item).core == core and @entry(item).has_notice
      @entry(item).has_notice = false
    }
    :ended(_, :rolled_back(_)) => for entry in @entries {
      expect entry.core_after_rollback is none or entry.core_after_rollback == entry.core
    }
    else => {}
  }
}

fn Model.compare(self, machine: Machine) {
  expect not @online.is_empty()
  for core in @cores {
    expected = @entries.filter(entry => entry.core == core).map(entry => entry.item)
    found = machine.tasks_on(core).map(id => Item.task(id))
      + machine.timers_on(core).map(id => Item.timer(id))
      + machine.interrupts_on(core).map(id => Item.interrupt(id))
    calls = machine.calls_on(core)
    expect found.size == expected.size and expected.all(item => found.has(item))
    expect calls == @calls.filter(call => call.to == core)
    if machine.state_of(core) == :offline { expect found.is_empty() and calls.is_empty() }
  }

  for entry in @entries {
    expect entry.has_notice == not entry.permitted.has(entry.core)
    if machine.change() is none { expect @candidates(entry.permitted).has(entry.core) }
  }
}

type Trial { machine: Machine, model: Model, rng: Rng }

fn Trial.some_core(edit self) -> Size { @rng.below(@model.cores.size) }

fn Trial.some_cores(edit self) -> List<Size> {
  if @rng.below(4) == 0 { return @model.cores }
  List.filled_by(1 + @rng.below(2), _ => @some_core())
}

fn Trial.add_item(edit self, now: Int) {
  permitted = @some_cores()
  match @rng.below(3) {
    0 => @model.place(:task(@machine.spawn_task(CoreSet.of(permitted))), permitted)
    1 => @model.place(:interrupt(@machine.add_interrupt(CoreSet.of(permitted))), permitted)
    else => {
      deadline = now + @rng.below(200)
      item = Item.timer(@machine.arm_timer(permitted[0], deadline))
      core = @model.best_core(item, permitted[..1])
      @model.entries.push(Entry { item, core, permitted: @model.cores, deadline })
    }
  }
}

fn Trial.remove_item(edit self) {
  item = @rng.choice(@model.entries)?.item else return
  @model.entries.retain(entry => entry.item != item)
  match item {
    :task(id) => @machine.end_task(id)
    :timer(id) => @machine.cancel_timer(id)
    :interrupt(id) => @machine.remove_interrupt(id)
  }
}

fn Trial.change_permitted(edit self) {
  item = @rng.choice(@model.entries)?.item else return
  permitted = @some_cores()
  match item {
    :task(id) => @machine.set_task_cores(id, CoreSet.of(permitted))
    :timer(_) => return
    :interrupt(id) => @machine.set_interrupt_cores(id, CoreSet.of(permitted))
  }

  @model.entry(item).permitted = permitted
  @model.entry(item).core_after_rollback = none
}

fn Trial.fire_timers(edit self, now: Int) {
  var due = List<Fired>()
  for entry in @model.entries {
    if entry.item is :timer(timer) and entry.deadline is some(deadline) and deadline <= now {
      due.push(Fired { timer, deadline, core: entry.core })
    }
  }

  expect @machine.fire_timers(now) == due.sorted_by(fired => fired.deadline)
  @model.entries.retain(entry => not due.any(fired => entry.item == :timer(fired.timer)))
}

fn Trial.send_call(edit self) {
  from = @some_core()
  to = @some_core()
  is_full = @model.calls.count(call => call.to == to) >= @machine.batch_size
  if @machine.state_of(from) == :offline or @machine.state_of(to) == :offline {
    expect @machine.send_call(from, to) fails :core_offline(_)
  } else if @machine.state_of(to) == :closed and is_full {
    expect @machine.send_call(from, to) fails :mailbox_full(_)
  } else {
    @model.calls.push(@machine.send_call(from, to))
  }
}

fn Trial.run_calls(edit self) {
  core = @some_core()
  expect @machine.run_calls(core) == @model.calls.filter(call => call.to == core)
  @model.calls.retain(call => call.to != core)
}

// Half of the changes are given a fault.
fn Trial.begin_change(edit self) {
  core = @some_core()
  if @model.online == [core] {
    expect @machine.begin(:remove, core) fails :last_online_core(_)
    return
  }

  goal: Goal = if @model.online.has(core) { :remove } else { :restore }
  stages = Stage.all.filter(stage => stage.goal == goal)
  fault = Fault { stage: stages[@rng.below(stages.size)], after_batches: @rng.below(3) }
  @machine.begin(goal, core, if @rng.below(2) == 0 { fault } else { none })
}

fn Trial.act(edit self, now: Int) {
  match @rng.below(20) {
    0..=2 => @add_item(now)
    3 => @remove_item()
    4 | 5 => @change_permitted()
    6 => _ = @machine.switch_task(@some_core())
    7 => @fire_timers(now)
    8..=10 => @send_call()
    11 => @run_calls()
    else => if @machine.change() is none { @begin_change() } else { _ = @machine.step() }
  }
}

fn Trial.act_and_check(edit self, now: Int) {
  stage = @machine.change()?.stage
  @act(now)
  events = @machine.take_log()
  for event in events { @model.follow(event, is_undoing: stage == :undo_moves) }

  most_moves = if stage == :power_off { 1 } else { @machine.batch_size }
  expect events.count(event => event is :moved(_, _, _)) <= most_moves
  expect events.count(event => event is :drained(_)) <= @machine.batch_size

  @model.online = @model.cores.filter(core => @machine.state_of(core) == :online)
  @model.compare(@machine)
}

test "the rules hold whatever happens between the steps" (seed: u64) {
  var rng = random.new(seed)
  cores: List<Size> = List.filled_by(1 + rng.below(5), core => core)
  machine = Machine.new(cores.size, batch_size: 1 + rng.below(3))
  var trial = Trial { machine, model: Model { cores, online: cores }, rng }
  for now in 0..500 { trial.act_and_check(now) }
}
