// A fixed number of queues of an arena's slots, as circular doubly linked lists. A slot is in at
// most one of them, and can join or leave at any position in constant time.
import ./limits { too_many_items }

type Link { previous: u32, next: u32 }

// The first queue_count nodes are the queues' sentinels, and each later one stands for a slot.
pub type Queues {
  pub readonly queue_count: u32,
  links: List<Link>,
  members: ProofOnly<List<List<u32>>>,          // What each queue holds, in order.
  queue_by_slot: ProofOnly<SpecMap<u32, Int>>,  // The queue that each slot is in.
}
  claim @members.size == @queue_count and @queue_count <= @links.size
  // The two agree, and no queue has a slot twice.
  claim every queue, slots in @members {
    every slot in slots { @queue_by_slot.get(slot) == queue }
  }
  claim every slot: u32 {
    if @queue_by_slot.get(slot) is some(queue) {
      0 <= queue < @members.size and @members[queue].has(slot)
    }
  }
  claim every slots in @members { is_distinct(slots) }
  // The links go round each queue in that order.
  claim every queue, slots in @members { is_ring(@links, @queue_count, queue, slots) }

pub fn Queues.new(queue_count: Size) -> Queues {
  claim result.queue_count == queue_count
  claim every queue: Int { result.items(queue) == [] }
  claim every slot: u32 { result.queue_of(slot) is none }

  links = List.filled_by(queue_count, node => Link { previous: u32(node), next: u32(node) })
  Queues {
    queue_count: u32(queue_count),
    links,
    members: proof_only(range_list(0, queue_count).map(_ => List<u32>())),
    queue_by_slot: proof_only(SpecMap<u32, Int>()),
  }
}

pub fn Queues.first(self, queue: Int) -> u32? {
  proved require 0 <= queue < @queue_count
  claim never panics
  claim result == @items(queue).get(0)

  prove is_link(@links, @queue_count, queue, @items(queue), 0)
  @slot_of(@links[queue].next)
}

pub fn Queues.after(self, slot: u32) -> u32? {
  proved require @queue_of(slot) is not none
  claim never panics except [too_many_items]
  claim if @queue_of(slot) is some(queue) { result == @items(queue).get(@position(slot) + 1) }

  prove if @queue_of(slot) is some(queue) {
    is_link(@links, @queue_count, queue, @items(queue), @position(slot) + 1)
  }

  @slot_of(@links[@node_of(slot)].next)
}

pub fn Queues.before(self, slot: u32) -> u32? {
  proved require @queue_of(slot) is not none
  claim never panics except [too_many_items]
  claim if @queue_of(slot) is some(queue) { result == @items(queue).get(@position(slot) - 1) }

  @slot_of(@links[@node_of(slot)].previous)
}

pub fn Queues.list(self, queue: Int) -> List<u32> {
  proved require 0 <= queue < @queue_count
  claim result == @items(queue)

  var slots = List<u32>(), next = @first(queue)
  while next is some(slot) {
    invariant next == @items(queue).get(slots.size)

    slots.push(slot)
    next = @after(slot)
  }

  slots
}

pub fn Queues.push_front(edit self, queue: Int, slot: u32) {
  proved require 0 <= queue < @queue_count and @queue_of(slot) is none
  claim @has_inserted(old self, queue, 0, slot)

  @link(u32(queue), slot, proof_only(Spot { queue, at: 0 }))
}

pub fn Queues.push_back(edit self, queue: Int, slot: u32) {
  proved require 0 <= queue < @queue_count and @queue_of(slot) is none
  claim never panics except [too_many_items]
  claim @has_inserted(old self, queue, (old self).items(queue).size, slot)

  @link(@links[queue].previous, slot, proof_only(Spot { queue, at: @items(queue).size }))
}

pub fn Queues.insert_after(edit self, ahead: u32, slot: u32) {
  proved require @queue_of(ahead) is not none and @queue_of(slot) is none
  claim never panics except [too_many_items]
  claim if (old self).queue_of(ahead) is some(queue) {
    @has_inserted(old self, queue, (old self).position(ahead) + 1, slot)
  }

  spec spot = Spot { queue: @queue_of(ahead) else 0, at: @position(ahead) + 1 }
  @link(@node_of(ahead), slot, proof_only(spot))
}

pub fn Queues.remove(edit self, slot: u32) {
  proved require @queue_of(slot) is not none
  claim never panics except [too_many_items]
  claim if (old self).queue_of(slot) is some(queue) {
    @has_removed(old self, queue, (old self).position(slot), slot)
  }

  spec queue = @queue_of(slot) else 0
  spec at = @position(slot)
  spec slots = @items(queue)
  prove is_link(@links, @queue_count, queue, slots, at)
  prove is_link(@links, @queue_count, queue, slots, at + 1)
  Link { previous, next } = @links[@node_of(slot)]
  @links[previous].next = next
  @links[next].previous = previous
  @members = proof_only(@members.with_item_at(queue, slots.without(at)))
  @queue_by_slot = proof_only(@queue_by_slot.without(slot))
}

// Sends all that's ahead of this slot to the back of its queue, in constant time.
pub fn Queues.rotate_to(edit self, queue: Int, slot: u32) {
  proved require @queue_of(slot) == queue
  claim never panics except [too_many_items]
  claim @has_rotated(old self, queue, (old self).position(slot), slot)

  spec at = @position(slot)
  spec slots = @items(queue)
  prove is_link(@links, @queue_count, queue, slots, 0)
  prove is_link(@links, @queue_count, queue, slots, at)
  prove is_link(@links, @queue_count, queue, slots, slots.size)
  sentinel = u32(queue)
  node = @node_of(slot)
  ahead = @links[node].previous
  if ahead == sentinel { return }

  Link { previous: last, next: first } = @links[sentinel]
  @links[last].next = first
  @links[first].previous = last
  @links[ahead].next = sentinel
  @links[node].previous = sentinel
  @links[sentinel] = Link { previous: ahead, next: node }
  @members = proof_only(@members.with_item_at(queue, slots[at..] + slots[..at]))
}

// Puts a slot after the node `previous`. spot tells the proof where that is.
fn Queues.link(edit self, previous: u32, slot: u32, spot: ProofOnly<Spot>) {
  claim never panics except [too_many_items]

  spec queue = spot.queue
  spec at = spot.at
  proved require 0 <= queue < @queue_count and 0 <= at <= @items(queue).size
  proved require @queue_of(slot) is none
    and previous == node_at(@queue_count, queue, @items(queue), at - 1)
  claim @has_inserted(old self, queue, at, slot)

  spec slots = @items(queue)
  prove is_link(@links, @queue_count, queue, slots, at)
  node = @node_of(slot)
  link = Link { previous, next: @links[previous].next }
  if node >= @links.size { @links.grow_to(Int(node) + 1, link) }
  @links[node] = link
  @links[link.previous].next = node
  @links[link.next].previous = node
  @members = proof_only(@members.with_item_at(queue, slots[..at] + [slot] + slots[at..]))
  @queue_by_slot = proof_only(@queue_by_slot.with_entry(slot, queue))
}

fn Queues.node_of(self, slot: u32) -> u32 {
  node = Int(@queue_count) + slot
  u32.of(node) else too_many_items(node)
}

fn Queues.slot_of(self, node: u32) -> u32? { node.checked_sub(@queue_count) }

// For proofs

spec data Spot { queue: Int, at: Int }

pub spec fn Queues.items(self, queue: Int) -> [u32] {
  if 0 <= queue < @members.size { @members[queue] } else { [] }
}

pub spec fn Queues.queue_of(self, slot: u32) -> Int? { @queue_by_slot.get(slot) }

// How many slots are ahead of this one in its queue.
pub spec fn Queues.position(self, slot: u32) -> Int {
  @items(@queue_of(slot) else 0).find(slot) else 0
}

pub spec fn Queues.has_inserted(self, before: Queues, queue: Int, at: Int, slot: u32) -> Bool {
  slots = before.items(queue)
  0 <= at <= slots.size
    and @items(queue) == slots[..at] + [slot] + slots[at..]
    and @queue_of(slot) == queue
    and @keeps_others(before, queue, slot)
}

pub spec fn Queues.has_removed(self, before: Queues, queue: Int, at: Int, slot: u32) -> Bool {
  slots = before.items(queue)
  slots.get(at) == slot
    and @items(queue) == slots.without(at)
    and @queue_of(slot) is none
    and @keeps_others(before, queue, slot)
}

pub spec fn Queues.has_rotated(self, before: Queues, queue: Int, at: Int, slot: u32) -> Bool {
  slots = before.items(queue)
  slots.get(at) == slot
    and @items(queue) == slots[at..] + slots[..at]
    and @queue_of(slot) == queue
    and @keeps_others(before, queue, slot)
}

spec fn Queues.keeps_others(self, before: Queues, queue: Int, slot: u32) -> Bool {
  @queue_count == before.queue_count
    and (every other: Int { other == queue or @items(other) == before.items(other) })
    and every other: u32 { other == slot or @queue_of(other) == before.queue_of(other) }
}

spec fn is_distinct(slots: [u32]) -> Bool {
  every j in 0..slots.size {
    every i in 0..j { slots[i] != slots[j] }
  }
}

// The node at a position in a queue. Just past either end, that's the sentinel.
spec fn node_at(queue_count: Int, queue: Int, slots: [u32], at: Int) -> Int {
  if 0 <= at < slots.size { queue_count + slots[at] } else { queue }
}

// Whether the node at this position and the one before it point to each other.
spec fn is_link(links: [Link], queue_count: Int, queue: Int, slots: [u32], at: Int) -> Bool {
  previous = node_at(queue_count, queue, slots, at - 1)
  next = node_at(queue_count, queue, slots, at)
  0 <= previous < links.size
    and 0 <= next < links.size
    and links[previous].next == next
    and links[next].previous == previous
}

spec fn is_ring(links: [Link], queue_count: Int, queue: Int, slots: [u32]) -> Bool {
  every at in 0..=slots.size { is_link(links, queue_count, queue, slots, at) }
}
