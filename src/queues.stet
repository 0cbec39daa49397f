// A fixed number of queues of an arena's slots, as circular doubly linked lists. A slot is in at
// most one of them, and can join or leave at any position in constant time.

type Link { previous: u32, next: u32 }

// The first queue_count nodes are the queues' sentinels, and each later one stands for a slot.
pub type Queues { queue_count: u32, links: List<Link> }

pub fn Queues.new(queue_count: Size) -> Queues {
  links = List.filled_by(queue_count, node => Link { previous: u32(node), next: u32(node) })
  Queues { queue_count: u32(queue_count), links }
}

pub fn Queues.first(self, queue: Int) -> u32? { @slot_of(@links[queue].next) }
pub fn Queues.after(self, slot: u32) -> u32? { @slot_of(@links[@node_of(slot)].next) }
pub fn Queues.before(self, slot: u32) -> u32? { @slot_of(@links[@node_of(slot)].previous) }

pub fn Queues.list(self, queue: Int) -> List<u32> {
  var slots = List<u32>(), next = @first(queue)
  while next is some(slot) {
    slots.push(slot)
    next = @after(slot)
  }

  slots
}

pub fn Queues.push_front(edit self, queue: Int, slot: u32) { @link(u32(queue), slot) }
pub fn Queues.push_back(edit self, queue: Int, slot: u32) { @link(@links[queue].previous, slot) }
pub fn Queues.insert_after(edit self, ahead: u32, slot: u32) { @link(@node_of(ahead), slot) }

pub fn Queues.remove(edit self, slot: u32) {
  Link { previous, next } = @links[@node_of(slot)]
  @links[previous].next = next
  @links[next].previous = previous
}

fn Queues.link(edit self, previous: u32, slot: u32) {
  node = @node_of(slot)
  link = Link { previous, next: @links[previous].next }
  if node >= @links.size { @links.grow_to(Int(node) + 1, link) }
  @links[node] = link
  @links[link.previous].next = node
  @links[link.next].previous = node
}

fn Queues.node_of(self, slot: u32) -> u32 { @queue_count + slot }
fn Queues.slot_of(self, node: u32) -> u32? { node.checked_sub(@queue_count) }
