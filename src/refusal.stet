// The reasons why a machine refuses a request. A request that's refused changes nothing.

pub type Refusal =
  | no_such_core(Int)
  | no_such_task
  | no_such_timer
  | no_such_interrupt
  | no_permitted_core
  | no_core_to_change
  | core_offline(Int)
  | mailbox_full(Int)
  | already_offline(Int)
  | already_online(Int)
  | last_online_core(Int)
  | change_under_way
  | no_change_under_way
  | already_rolling_back
  | unreachable_fault
  | fault_outside_change(Int)
  | core_faulty(Int)

pub Refusal is Shown {
  fn text(self) -> Text {
    match self {
      :no_such_core(core) => "there is no core {core}"
      :no_such_task => "there is no such task"
      :no_such_timer => "there is no such timer"
      :no_such_interrupt => "there is no such interrupt"
      :no_permitted_core => "the set of permitted cores is empty"
      :no_core_to_change => "the set of cores to change is empty"
      :core_offline(core) => "core {core} is offline"
      :mailbox_full(core) => "core {core} is closed and already has a whole batch of calls"
      :already_offline(core) => "core {core} is already offline"
      :already_online(core) => "core {core} is already online"
      :last_online_core(core) => "core {core} can't go, as that would leave no core online"
      :change_under_way => "another change is already under way"
      :no_change_under_way => "no change is under way"
      :already_rolling_back => "the change is already being rolled back"
      :unreachable_fault => "the fault names a stage that this change doesn't have"
      :fault_outside_change(core) => "the fault names core {core}, which isn't in this change"
      :core_faulty(core) => "core {core} is faulty"
    }
  }
}
