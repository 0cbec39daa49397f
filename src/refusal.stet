// The reasons why a machine refuses a request. A request that's refused changes nothing.

pub type Refusal =
  | no_such_core(Int)
  | already_offline(Int)
  | already_online(Int)
  | last_online_core(Int)
  | change_under_way
  | no_change_under_way

Refusal is Shown {
  fn text(self) -> Text {
    match self {
      :no_such_core(core) => "there is no core {core}"
      :already_offline(core) => "core {core} is already offline"
      :already_online(core) => "core {core} is already online"
      :last_online_core(core) => "core {core} is the last one online"
      :change_under_way => "a core is already being removed or restored"
      :no_change_under_way => "no core is being removed or restored"
    }
  }
}
