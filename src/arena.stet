// Stores values in slots that never move, so that queues and heaps can link them by slot number.

// Names one task, timer or interrupt. Each kind is numbered from 1 and no number is reused, so a
// stale id finds nothing. Use an id only with the machine that it came from.
pub type Id<Kind> { pub readonly number: Int, slot: u32 }

const vacant_number = 0

type Slot<Value: Owned> { number: Int, value: Value }

pub type Arena<Value: Owned> { slots: List<Slot<Value>>, vacant: List<u32>, last_number: Int }

pub fn Arena.new() -> Arena<Value> { Arena { slots: [], vacant: [], last_number: 0 } }

// Returns the value's slot.
pub fn Arena.insert(edit self, take value: Value) -> u32 {
  @last_number += 1
  filled = Slot { number: @last_number, value }
  if @vacant.pop() is some(slot) {
    @slots[slot] = filled
    return slot
  }

  @slots.push(filled)
  u32(@slots.size - 1)
}

pub fn Arena.remove(edit self, slot: u32) {
  @slots[slot].number = vacant_number
  @vacant.push(slot)
}

pub fn Arena.at(self, slot: u32) -> edit Value { @slots[slot].value }

pub fn Arena.id_at<Value: Owned, Kind>(self, slot: u32) -> Id<Kind> {
  Id { number: @slots[slot].number, slot }
}

// Returns none once the id's value has been removed.
pub fn Arena.slot_of<Value: Owned, Kind>(self, id: Id<Kind>) -> u32? {
  if @slots.get(id.slot)?.number == id.number { id.slot } else { none }
}
