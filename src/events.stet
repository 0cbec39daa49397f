// What a machine writes in its log.
import ./arena { Id }
import ./lifecycle { Outcome }
import ./stages { Goal, Stage }

// These only keep one kind of id from being used as another.
pub type Task {}
pub type Timer {}
pub type Interrupt {}

pub type Item = task(Id<Task>) | timer(Id<Timer>) | interrupt(Id<Interrupt>)

// One core's request that another do something. Calls are numbered from 1.
pub data Call { number: Int, from: Int, to: Int }

// For a set of cores, began and ended name the lowest.
pub type Event =
  | began(core: Int, goal: Goal)
  | entered(core: Int, stage: Stage)
  | drained(call: Call)  // The core ran this call on its way out.
  | moved(item: Item, from: Int, to: Int)
  | displaced(item: Item, core: Int)  // The notice that it's on a core that it doesn't permit.
  | regained(item: Item, core: Int)  // It was displaced, and is now on a core that it permits.
  | paused(core: Int, calls: Int, tasks: Int)  // What was left for the final pause.
  | failed(core: Int, stage: Stage)  // The stages after this are the rollback.
  | ended(core: Int, outcome: Outcome)
  | marked_faulty(core: Int)

pub Item is Shown {
  fn text(self) -> Text {
    match self {
      :task(id) => "task {id.number}"
      :timer(id) => "timer {id.number}"
      :interrupt(id) => "interrupt {id.number}"
    }
  }
}

pub Event is Shown {
  fn text(self) -> Text {
    match self {
      :began(core, goal) => "core {core}: asked to {goal.name}"
      :entered(core, stage) => "core {core}: {stage.name}"
      :drained(call) => "call {call.number} from core {call.from} ran on core {call.to}"
      :moved(item, from, to) => "{item} moved from core {from} to core {to}"
      :displaced(item, core) => "notice: {item} is on core {core}, as its permitted cores are gone"
      :regained(item, core) => "{item} regained its preference on core {core}"
      :paused(core, calls, tasks) =>
        "core {core}: paused for {calls.with_noun("call", "calls")} and "
          + tasks.with_noun("task", "tasks")
      :failed(core, stage) => "core {core}: {stage.name} failed"
      :ended(core, :completed) => "core {core}: completed"
      :ended(core, :rolled_back(_)) => "core {core}: rolled back"
      :marked_faulty(core) => "core {core}: marked as faulty"
    }
  }
}
