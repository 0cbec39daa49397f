// Draws changes for the tests that follow random histories.
import hotplug { CoreSet, Fault, Goal, Machine, Stage }
import random { Rng }

// A change to ask a machine for. Its cores are in rising order.
pub data Request { goal: Goal, members: List<Size>, fault: Fault? = none }

// Draws a change that takes `core` offline if it's online, and otherwise brings it back. A third
// are to that core alone. The rest also have those of `others` that can go the same way.
pub fn some_request(edit rng: Rng, core: Size, others: [Size], online: [Size]) -> Request {
  is_online = online.has(core)
  if rng.below(3) == 0 {
    return Request { goal: if is_online { :remove } else { :restore }, members: [core] }
  }

  members = Set.of(others.filter(other => online.has(other) == is_online) + [core]).keys().sorted()
  Request { goal: if is_online { :suspend } else { :resume }, members }
}

pub fn Request.stages(self) -> List<Stage> {
  basis: Goal = if @goal is :remove | :suspend { :remove } else { :restore }
  Stage.all.filter(stage => stage.goal == basis)
}

// A late fault favors the last stages and runs more batches, which leaves more to roll back.
pub fn Request.add_fault(edit self, edit rng: Rng, is_late: Bool) {
  stages = @stages()
  earliest = if is_late { rng.below(stages.size) } else { 0 }
  @fault = Fault {
    stage: stages[max(earliest, rng.below(stages.size))],
    after_batches: rng.below(if is_late { 8 } else { 3 }),
    core: @members.get(rng.below(@members.size + 1)).map(member => Int(member)),
  }
}

pub fn Request.begin(self, edit machine: Machine) {
  match @goal {
    :remove | :restore => machine.begin(@goal, @members[0], @fault)
    :suspend => machine.begin_suspend(CoreSet.of(@members), @fault)
    :resume => machine.begin_resume(CoreSet.of(@members), @fault)
  }
}
