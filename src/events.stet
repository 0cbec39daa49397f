// What a machine writes in its log.
import ./arena { Id }

// These only keep one kind of id from being used as another.
pub type Task {}
pub type Timer {}
pub type Interrupt {}

pub type Item = task(Id<Task>) | timer(Id<Timer>) | interrupt(Id<Interrupt>)

// One core's request that another do something. Calls are numbered from 1.
pub data Call { number: Int, from: Int, to: Int }

pub type Event = | moved(item: Item, from: Int, to: Int)

pub Item is Shown {
  fn text(self) -> Text {
    match self {
      :task(id) => "task {id.number}"
      :timer(id) => "timer {id.number}"
      :interrupt(id) => "interrupt {id.number}"
    }
  }
}

pub Event is Shown {
  fn text(self) -> Text {
    match self {
      :moved(item, from, to) => "{item} moved from core {from} to core {to}"
    }
  }
}
