// Finishes every remaining turn, and returns them with the outcome.
fn Lifecycle.run(edit self) -> (List<(Stage, Int)>, Outcome) {
  var seen = List<(Stage, Int)>()
  loop {
    change = @change else panic("the change ended with no outcome")
    seen.push((change.stage, change.core))
    if @finish_turn() is some(outcome) { return (seen, outcome) }
  }
}

fn Lifecycle.run_to(edit self, stage: Stage, core: Int) {
  while @change?.stage != stage or @change?.core != core { expect @finish_turn() is none }
}

fn turns(in_order: [Stage], cores: [Size]) -> List<(Stage, Int)> {
  in_order.flat_map(stage => cores.map(core => (stage, Int(core))))
}

const removal: List<Stage> = [
  :stop_placements,
  :drain_calls,
  :move_tasks,
  :move_timers,
  :redirect_interrupts,
  :power_off,
]

test "cores are removed and restored by stages, in order, and each stage goes lowest first" {
  members: List<Size> = each([0], [0, 2, 3])
  var cores = Lifecycle.new(4)
  cores.begin(CoreSet.of(members), :remove)
  expect cores.run() == (turns(removal, members), :completed)
  for core in 0..4 {
    expect cores.states[core] == if members.has(core) { :offline } else { :online }
  }

  cores.begin(CoreSet.of(members), :restore)
  expect cores.run()
    == (
      turns([:power_on, :allow_placements, :return_interrupts, :return_tasks], members),
      :completed,
    )
  expect cores.states == [:online, :online, :online, :online]
}

test "a failure at any stage, on any core, leaves the cores as they were" {
  stage = each(Stage.all)
  goal = stage.goal else return
  members: List<Size> = each([1], [0, 2, 3])
  var cores = Lifecycle.new(4)
  if goal == :restore {
    cores.begin(CoreSet.of(members), :remove)
    _ = cores.run()
  }

  before = cores.states
  cores.begin(CoreSet.of(members), goal)
  cores.run_to(stage, each(members))
  outcome = cores.fail_stage() else cores.run().1
  expect outcome == :rolled_back(stage)
  expect cores.states == before
}

test "a rollback reverses a stage only on the cores that finished it" {
  var cores = Lifecycle.new(5)
  cores.begin(CoreSet.range(1, 5), :remove)
  var early = copy cores

  cores.run_to(:power_off, 3)
  expect cores.fail_stage() is none
  expect cores.run().0
    == turns([:power_on], [1, 2])
      + turns([:allow_placements], [1, 2, 3, 4])
      + turns([:undo_moves], [1])
      + turns([:return_interrupts, :return_tasks], [1, 2, 3, 4])

  early.run_to(:stop_placements, 2)
  expect early.fail_stage() is none
  expect early.run().0
    == turns([:allow_placements, :undo_moves, :return_interrupts, :return_tasks], [1])
}

test "each refusal gives its reason" {
  var cores = Lifecycle.new(2)
  expect cores.begin(CoreSet.of([]), :remove) fails :no_core_to_change
  expect cores.begin(CoreSet.of([2]), :remove) fails :no_such_core(2)
  expect cores.begin(CoreSet.of([0]), :restore) fails :already_online(0)
  expect cores.begin(CoreSet.of([0, 1]), :remove) fails :last_online_core(1)
  cores.begin(CoreSet.of([0]), :remove)
  expect cores.begin(CoreSet.of([1]), :remove) fails :change_under_way
  _ = cores.run()
  expect cores.begin(CoreSet.of([0]), :remove) fails :already_offline(0)
  expect cores.begin(CoreSet.of([1]), :remove) fails :last_online_core(1)
}
