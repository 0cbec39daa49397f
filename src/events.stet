// What a machine writes in its log.
import ./arena { Id }

// These only keep one kind of id from being used as another.
pub type Task {}
pub type Timer {}
pub type Interrupt {}

pub type Item = task(Id<Task>) | timer(Id<Timer>) | interrupt(Id<Interrupt>)

pub type Event = | moved(item: Item, from: Int, to: Int)

pub Item is Shown {
  fn text(self) -> Text {
    match self {
      :task(id) => "task {id.number}"
      :timer(id) => "timer {id.number}"
      :interrupt(id) => "interrupt {id.number}"
    }
  }
}

pub Event is Shown {
  fn text(self) -> Text {
    match self {
      :moved(item, from, to) => "{item} moved from core {from} to core {to}"
    }
  }
}
