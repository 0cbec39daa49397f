// The state machine itself: each core's state, and how far the current change has got. It knows
// nothing of what lives on the cores.
//
// A change has a set of cores, its *members*. A *turn* is one stage on one member. A core that's
// both faulty and offline is *retired*.
import ./core_set { CoreSet }
import ./refusal { Refusal }
import ./stages { CoreState, Goal, Stage, basis }

// A change that's under way, and whose turn it is. Once a stage has failed, it's being rolled back.
pub data Change { core: Int, goal: Goal, stage: Stage, failed: Stage? = none }

// How a change ended. rolled_back names the stage that failed.
pub type Outcome = completed | rolled_back(Stage)

pub type Lifecycle {
  pub readonly states: List<CoreState>,
  pub readonly faulty: List<Bool>,  // Whether a caller has marked each core.
  pub readonly change: Change?,
  // The rest are about the latest change.
  pub readonly members: CoreSet = CoreSet.of([]),
  pub readonly lowest: Int = 0,
  pub readonly highest: Int = 0,
  // The highest member that has finished the current stage, or in a rollback, the one that failed.
  pub readonly last_done: Int? = none,
  // The stages that have been finished, oldest first.
  pub readonly finished: ProofOnly<List<Stage>> = proof_only([]),
}
  claim @faulty.size == @states.size
  // Some core is online, apart from any that's changing, so work always has somewhere to go.
  claim any core in 0..@states.size { @states[core] == :online and not @is_changing(core) }
  // No core is left half way.
  claim every core in 0..@states.size { @states[core] != :closed or @is_changing(core) }
  claim if @change is some(change) { @is_consistent(change) }
  claim if @change is some(change) {
    every core: Int {
      if @members.includes(core) {
        @lowest <= core <= @highest and @states.get(core) == @state_during(change, core)
      }
    }
  }
  // Until a stage fails, none is skipped, repeated or out of order.
  claim if @change is some(change) and change.failed is none {
    (@finished + [change.stage]).is_prefix_of(all_stages(change.goal))
  }

pub fn Lifecycle.new(core_count: Size) -> Lifecycle {
  require core_count >= 1
  claim result.states.size == core_count and result.change is none
  claim every state in result.states { state == :online }
  claim every core: Int { not result.is_faulty(core) }

  states = List.filled(core_count, CoreState.online)
  Lifecycle { states, faulty: List.filled(core_count, false), change: none }
}

pub fn Lifecycle.state_of(self, core: Int) -> CoreState fails Refusal {
  @states.get(core) else fail :no_such_core(core)
}

pub fn Lifecycle.mark_faulty(edit self, core: Int) {
  proved require 0 <= core < @states.size
  claim never panics
  claim @has_only_marked(old self, core)

  @faulty[core] = true
}

pub fn Lifecycle.begin(edit self, members: CoreSet, goal: Goal) fails Refusal {
  claim never panics
  claim terminates
  claim succeeds == (old self).can_begin(members, goal)
  claim @states == old @states and @faulty == old @faulty
  claim if succeeds { @barred_stage() is none }
  claim if fails { identical(self, old self) }
  claim if succeeds {
    @change == Change { core: @lowest, goal, stage: stages.first_stage(goal) }
      and identical(@members, members)
      and @finished == []
  }

  lowest = members.first_from(0) else fail :no_core_to_change
  highest = members.last() else lowest
  _ = @state_of(highest)
  if @change is not none { fail :change_under_way }
  match goal {
    :remove | :suspend => {
      if members.first_where(each => @states.get(each) == :offline) is some(core) {
        fail :already_offline(core)
      }

      if not @has_online_core_besides(members) { fail :last_online_core(highest) }
    }
    :restore | :resume => {
      if members.first_where(each => @states.get(each) == :online) is some(core) {
        fail :already_online(core)
      }

      if members.first_where(each => @faulty.get(each) == true) is some(core) {
        fail :core_faulty(core)
      }
    }
  }

  @change = Change { core: lowest, goal, stage: stages.first_stage(goal) }
  @members = members
  @lowest = lowest
  @highest = highest
  @last_done = none
  @finished = proof_only([])
}

fn Lifecycle.has_online_core_besides(self, members: CoreSet) -> Bool {
  for other, state in @states {
    if state == :online and not members.has(other) { return true }
  }

  false
}

// Whether the change has this goal, and isn't being rolled back.
pub fn Lifecycle.is_going_to(self, goal: Goal) -> Bool {
  @change is some(change) and change.goal == goal and change.failed is none
}

// Whether this turn would bring back a core that has been marked since its change began. A rollback
// may still reopen one, since a change that fails has to leave every core as it was.
pub fn Lifecycle.is_turn_barred(self) -> Bool {
  @change is some(change)
    and change.failed is none
    and change.stage is :power_on | :allow_placements
    and @faulty[change.core]
}

// Whether no other core has yet to go through the current stage.
pub fn Lifecycle.is_last_turn(self) -> Bool {
  @change is some(change) and change.core == @last_core(change)
}

fn Lifecycle.last_core(self, change: Change) -> Int {
  if change.stage == :undo_moves { return @lowest }  // One journal has every member's moves.
  if stages.is_partial(change.stage, change.failed) { @last_done else @lowest } else { @highest }
}

// Goes on to the next core, or else the next stage. Returns the outcome if there's neither.
pub fn Lifecycle.finish_turn(edit self) -> Outcome? {
  require @change is not none
  claim never panics
  claim @faulty == old @faulty
  claim if not (old self).is_turn_barred() {
    @keeps_faulty_off(old self) and @barred_stage() == (old self).barred_stage()
  }

  claim if old @change is some(change) {
    @follows(change, old self, result)
      and @states == (old @states).with_item_at(change.core, (old self).state_after(change))
      and @has_taken_turn(old self, change)
      and (result != :completed or @finished == all_stages(change.goal))
  }

  change = @change else panic("a change is under way")
  is_last = @is_last_turn()
  if stages.state_after(change.stage) is some(state) { @states[change.core] = state }
  if change.failed is none {
    @last_done = if is_last { none } else { change.core }
  }

  if not is_last {
    core = @members.first_from(change.core + 1) else panic("the last core is a member")
    @change = Change { ..change, core }
    return none
  }

  @finished = proof_only(@finished + [change.stage])
  next = stages.next_stage(change.stage, change.goal, change.failed is not none)
  @change = next.map(stage => Change { ..change, core: @lowest, stage })
  if next is not none { return none }
  if change.failed is some(stage) { :rolled_back(stage) } else { :completed }
}

// Starts the rollback, or returns the outcome if there's nothing to roll back.
pub fn Lifecycle.fail_stage(edit self) -> Outcome? {
  require @change is some(current) and current.failed is none
  claim @faulty == old @faulty
  claim if old @change is some(change) {
    @follows(Change { ..change, failed: change.stage }, old self, result) and @states == old @states
  }

  change = @change else panic("a change is under way")
  next = stages.first_rollback_stage(change.stage, is_any_done: @last_done is not none)
  @change = next.map(stage => Change { ..change, core: @lowest, stage, failed: change.stage })
  if next is none { :rolled_back(change.stage) } else { none }
}

// For proofs

pub spec fn Lifecycle.is_changing(self, core: Int) -> Bool {
  @change is not none and @members.includes(core)
}

pub spec fn Lifecycle.is_faulty(self, core: Int) -> Bool { @faulty.get(core) == true }

pub spec fn Lifecycle.is_retired(self, core: Int) -> Bool {
  @is_faulty(core) and @states.get(core) == :offline
}

pub spec fn Lifecycle.keeps_retired(self, before: Lifecycle) -> Bool {
  every core: Int { not before.is_retired(core) or @is_retired(core) }
}

pub spec fn Lifecycle.has_only_marked(self, before: Lifecycle, core: Int) -> Bool {
  identical(self, Lifecycle { ..before, faulty: @faulty }) and every other: Int {
    @is_faulty(other) == (other == core or before.is_faulty(other))
  }
}

// No faulty core has got any nearer to being online. That leaves out the cores of a removal or
// suspend that was under way, since its rollback has to leave them as they were.
pub spec fn Lifecycle.keeps_faulty_off(self, before: Lifecycle) -> Bool {
  every core: Int {
    not before.is_faulty(core)
      or @states.get(core) == before.states.get(core)
      or @states.get(core) == :offline
      or (@states.get(core) == :closed and before.states.get(core) == :online)
      or (before.members.includes(core) and before.change?.goal is some(:remove | :suspend))
  }
}

// The first stage that would bring back a faulty member, and so has to fail.
pub spec fn Lifecycle.barred_stage(self) -> Stage? {
  opaque

  if not @is_going_to(:restore) and not @is_going_to(:resume) { return none }
  if @has_faulty_member(:offline) { return :power_on }
  if @has_faulty_member(:closed) { :allow_placements } else { none }
}

// A change is never past its barred stage, and no other stage has a barred turn.
pub proof fn barred_stage_is_ahead(cores: Lifecycle) {
  claim if cores.is_turn_barred() { cores.barred_stage() == cores.change?.stage }
  claim if cores.barred_stage() is some(barred) {
    cores.change?.stage == barred or cores.change?.stage == :power_on
  }
}

spec fn Lifecycle.has_faulty_member(self, state: CoreState) -> Bool {
  any core: Int {
    @members.includes(core) and @is_faulty(core) and @states.get(core) == state
  }
}

pub spec fn Lifecycle.can_begin(self, members: CoreSet, goal: Goal) -> Bool {
  @change is none
    and (any core: Int { members.includes(core) })
    and (every core: Int {
      not members.includes(core) or @states.get(core) == start_of(goal)
    })
    and (basis(goal) == :remove
      or every core: Int { not members.includes(core) or not @is_faulty(core) })
    and any other in 0..@states.size { not members.includes(other) and @states[other] == :online }
}

// What a turn's end may lead to. Either the same change goes on, or it ends with its members at the
// goal if no stage failed, and back at the start if one did.
spec fn Lifecycle.follows(self, change: Change, before: Lifecycle, outcome: Outcome?) -> Bool {
  identical(@members, before.members) and match outcome {
    none => @change is some(next) and next.goal == change.goal and next.failed == change.failed
    some(:completed) => @change is none and change.failed is none and @all_are(end_of(change.goal))
    some(:rolled_back(stage)) =>
      @change is none and change.failed == stage and @all_are(start_of(change.goal))
  }
}

pub spec fn Lifecycle.all_are(self, state: CoreState) -> Bool {
  every core: Int { not @members.includes(core) or @states.get(core) == state }
}

spec fn Lifecycle.state_after(self, change: Change) -> CoreState {
  stages.state_after(change.stage) else @state_during(change, change.core)
}

// Until a stage fails, each is done for every member, lowest first, before the next starts.
pub spec fn Lifecycle.has_taken_turn(self, before: Lifecycle, change: Change) -> Bool {
  if change.failed is not none { return true }
  if @change is some(next) and next.stage == change.stage {
    @finished == before.finished and next.core > change.core and every core: Int {
      not (@members.includes(core) and change.core < core < next.core)
    }
  } else {
    @finished == before.finished + [change.stage] and every core: Int {
      not @members.includes(core) or (@change?.core else core) <= core <= change.core
    }
  }
}

pub spec fn all_stages(goal: Goal) -> [Stage] {
  match goal {
    :remove | :suspend => [
      :stop_placements,
      :drain_calls,
      :move_tasks,
      :move_timers,
      :redirect_interrupts,
      :power_off,
    ]
    :restore | :resume => [:power_on, :allow_placements, :return_interrupts, :return_tasks]
  }
}

pub spec fn start_of(goal: Goal) -> CoreState {
  if basis(goal) == :remove { :online } else { :offline }
}

pub spec fn end_of(goal: Goal) -> CoreState {
  if basis(goal) == :remove { :offline } else { :online }
}

// Whether the members are on their way offline.
pub spec fn is_leaving(change: Change) -> Bool {
  (basis(change.goal) == :remove) == (change.failed is none)
}

// Whether a change can be at this turn.
spec fn Lifecycle.is_consistent(self, change: Change) -> Bool {
  @members.includes(@lowest)
    and @members.includes(@highest)
    and @members.includes(change.core)
    and change.core <= @last_core(change)
    and (change.stage.goal is none or (change.stage.goal == :remove) == is_leaving(change))
    and (if @last_done is some(done) { @members.includes(done) })
    and if change.failed is some(failed) {
      failed.goal == basis(change.goal)
        and (change.stage != :power_on or failed == :power_off)
        and (@last_done is not none or not stages.is_partial(change.stage, failed))
    } else {
      change.stage != :undo_moves and every core: Int {
        not @members.includes(core) or (core < change.core) == (core <= (@last_done else -1))
      }
    }
}

// The state that a member is in at this turn.
spec fn Lifecycle.state_during(self, change: Change, core: Int) -> CoreState {
  is_spared = stages.is_partial(change.stage, change.failed) and core > (@last_done else -1)
  if is_spared and change.failed == stages.first_stage(change.goal) { return start_of(change.goal) }
  is_past = is_spared or core < change.core
  match change.stage {
    :stop_placements => if is_past { :closed } else { :online }
    :drain_calls | :move_tasks | :move_timers | :redirect_interrupts => :closed
    :power_off => if is_past { :offline } else { :closed }
    :power_on => if is_past { :closed } else { :offline }
    :allow_placements => if is_past { :online } else { :closed }
    :return_interrupts | :return_tasks => :online
    :undo_moves => if is_leaving(change) { :closed } else { :online }
  }
}
