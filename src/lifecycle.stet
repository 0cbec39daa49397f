// The state machine itself: each core's state, and how far the current change has got. It knows
// nothing of what lives on the cores.
import ./refusal { Refusal }
import ./stages { CoreState, Goal, Stage }

// A removal or restoration that's under way. Once a stage has failed, it's being rolled back.
pub data Change { core: Int, goal: Goal, stage: Stage, failed: Stage? = none }

// How a change ended. rolled_back names the stage that failed.
pub type Outcome = completed | rolled_back(Stage)

pub type Lifecycle {
  pub readonly states: List<CoreState>,
  pub readonly change: Change?,
  // The stages that the latest change has finished, oldest first.
  pub readonly finished: ProofOnly<List<Stage>> = proof_only([]),
}
  // Some core is online, apart from any that's changing, so work always has somewhere to go.
  claim any core in 0..@states.size { @states[core] == :online and @change?.core != core }
  // No core is left half way.
  claim every core in 0..@states.size { @states[core] != :closed or @change?.core == core }
  claim if @change is some(change) {
    0 <= change.core < @states.size and is_consistent(change, @states[change.core])
  }
  // Until a stage fails, none is skipped, repeated or out of order.
  claim if @change is some(change) and change.failed is none {
    (@finished + [change.stage]).is_prefix_of(all_stages(change.goal))
  }

pub fn Lifecycle.new(core_count: Size) -> Lifecycle {
  require core_count >= 1
  claim result.states.size == core_count and result.change is none
  claim every state in result.states { state == :online }

  states = List.filled(core_count, CoreState.online)
  Lifecycle { states, change: none }
}

pub fn Lifecycle.state_of(self, core: Int) -> CoreState fails Refusal {
  @states.get(core) else fail :no_such_core(core)
}

pub fn Lifecycle.begin(edit self, core: Int, goal: Goal) fails Refusal {
  claim succeeds
    == (old @change is none
      and (old @states).get(core) == start_of(goal)
      and any other in 0..@states.size { other != core and @states[other] == :online })
  claim @finished == if succeeds { [] } else { old @finished }
  claim @states == old @states
  claim if fails { @change == old @change }
  claim if succeeds {
    @change == Change { core, goal, stage: stages.first_stage(goal) }
  }

  state = @state_of(core)
  if @change is not none { fail :change_under_way }
  match goal {
    :remove => {
      if state == :offline { fail :already_offline(core) }
      if not @has_online_core_besides(core) { fail :last_online_core(core) }
    }
    :restore => if state == :online { fail :already_online(core) }
  }

  @change = Change { core, goal, stage: stages.first_stage(goal) }
  @finished = proof_only([])
}

fn Lifecycle.has_online_core_besides(self, core: Int) -> Bool {
  for other, state in @states {
    if other != core and state == :online { return true }
  }

  false
}

// Goes on to the next stage, or returns the outcome if that was the last.
pub fn Lifecycle.finish_stage(edit self) -> Outcome? {
  require @change is not none
  claim if old @change is some(change) {
    @finished == old @finished + [change.stage]
      and (result != :completed or @finished == all_stages(change.goal))
  }

  claim if old @change is some(change) { @follows(change, old @states, result) }

  change = @change else panic("a change is under way")
  if stages.state_after(change.stage) is some(state) { @states[change.core] = state }
  @finished = proof_only(@finished + [change.stage])
  next = stages.next_stage(change.stage, change.goal, change.failed is not none)
  @change = next.map(stage => Change { ..change, stage })
  if next is not none { return none }
  if change.failed is some(stage) { :rolled_back(stage) } else { :completed }
}

// Starts the rollback, or returns the outcome if there's nothing to roll back.
pub fn Lifecycle.fail_stage(edit self) -> Outcome? {
  require @change is some(current) and current.failed is none
  claim if old @change is some(change) {
    @follows(Change { ..change, failed: change.stage }, old @states, result)
  }

  change = @change else panic("a change is under way")
  next = stages.first_rollback_stage(change.goal, change.stage)
  @change = next.map(stage => Change { ..change, stage, failed: change.stage })
  if next is none { :rolled_back(change.stage) } else { none }
}

// What a stage's end may lead to. No other core is touched. Either the same change goes on, or it
// ends with its core at the goal if no stage failed, and back at the start if one did.
spec fn Lifecycle.follows(self, change: Change, before: [CoreState], outcome: Outcome?) -> Bool {
  @states.size == before.size
    and (every core in 0..before.size { core == change.core or @states[core] == before[core] })
    and match outcome {
      none => @change is some(next) and next == Change { ..change, stage: next.stage }
      some(:completed) => @change is none
        and change.failed is none
        and @states.get(change.core) == end_of(change.goal)
      some(:rolled_back(stage)) => @change is none
        and change.failed == stage
        and @states.get(change.core) == start_of(change.goal)
    }
}

pub spec fn all_stages(goal: Goal) -> [Stage] {
  match goal {
    :remove => [
      :stop_placements,
      :drain_calls,
      :move_tasks,
      :move_timers,
      :redirect_interrupts,
      :power_off,
    ]
    :restore => [:power_on, :allow_placements, :return_interrupts, :return_tasks]
  }
}

pub spec fn start_of(goal: Goal) -> CoreState {
  if goal == :remove { :online } else { :offline }
}

pub spec fn end_of(goal: Goal) -> CoreState {
  if goal == :remove { :offline } else { :online }
}

// Whether a change can be at its stage while its core is in this state.
spec fn is_consistent(change: Change, state: CoreState) -> Bool {
  is_rollback = change.failed is not none
  is_leaving = (change.goal == :remove) != is_rollback
  match change.stage {
    :stop_placements => is_leaving and state == :online
    :drain_calls | :move_tasks | :move_timers | :redirect_interrupts | :power_off =>
      is_leaving and state == :closed
    :power_on => not is_leaving and not is_rollback and state == :offline
    :allow_placements => not is_leaving and state == :closed
    :return_interrupts | :return_tasks => not is_leaving and state == :online
    :undo_moves => is_rollback and state == if is_leaving { :closed } else { :online }
  }
}
