// Finishes every remaining stage, and returns them with the outcome.
fn Lifecycle.run(edit self) -> (List<Stage>, Outcome) {
  var seen = List<Stage>()
  loop {
    seen.push(@change?.stage else panic("the change ended with no outcome"))
    if @finish_stage() is some(outcome) { return (seen, outcome) }
  }
}

test "a core is removed and restored by stages, in order" {
  var cores = Lifecycle.new(2)
  cores.begin(0, :remove)
  expect cores.run()
    == (
      [:stop_placements, :drain_calls, :move_tasks, :move_timers, :redirect_interrupts, :power_off],
      :completed,
    )
  expect cores.states == [:offline, :online]

  cores.begin(0, :restore)
  expect cores.run()
    == ([:power_on, :allow_placements, :return_interrupts, :return_tasks], :completed)
  expect cores.states == [:online, :online]
}

test "a failure at any stage leaves the cores as they were" {
  stage = each(Stage.all)
  goal = stage.goal else return
  var cores = Lifecycle.new(2)
  if goal == :restore {
    cores.begin(1, :remove)
    _ = cores.run()
  }

  before = cores.states
  cores.begin(1, goal)
  while cores.change?.stage != stage { expect cores.finish_stage() is none }
  outcome = cores.fail_stage() else cores.run().1
  expect outcome == :rolled_back(stage)
  expect cores.states == before
}

test "each refusal gives its reason" {
  var cores = Lifecycle.new(2)
  expect cores.begin(2, :remove) fails :no_such_core(2)
  expect cores.begin(-1, :restore) fails :no_such_core(-1)
  expect cores.begin(0, :restore) fails :already_online(0)
  cores.begin(0, :remove)
  expect cores.begin(1, :remove) fails :change_under_way
  _ = cores.run()
  expect cores.begin(0, :remove) fails :already_offline(0)
  expect cores.begin(1, :remove) fails :last_online_core(1)
}
