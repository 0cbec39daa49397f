// Stores values in slots that never move, so that queues and heaps can link them by slot number.
import ./limits { next_number, too_many_items }

// Names one task, timer or interrupt. Each kind is numbered from 1 and no number is reused, so a
// stale id finds nothing. Use an id only with the machine that it came from.
pub type Id<Kind> { pub readonly number: Int, slot: u32 } where number > vacant_number

// Without this, importers couldn't compare ids or events, or key a Map by an id.
Id is Equal

const vacant_number = 0

type Slot<Value: Owned> { number: Int, value: Value }

pub type Arena<Value: Owned> {
  slots: List<Slot<Value>>,
  vacant: List<u32>,
  pub readonly last_number: Int,
}
  claim @last_number >= 0 and every slot in @slots { 0 <= slot.number <= @last_number }
  claim every slot in @vacant { slot < @slots.size and @slots[slot].number == vacant_number }
  claim every slot: u32 {
    if slot < @slots.size and @slots[slot].number == vacant_number { @vacant.has(slot) }
  }
  claim every j in 0..@vacant.size {
    every i in 0..j { @vacant[i] != @vacant[j] }
  }

pub fn Arena.new() -> Arena<Value> { Arena { slots: [], vacant: [], last_number: 0 } }

// Returns the value's slot.
pub fn Arena.insert(edit self, take value: Value) -> u32 {
  claim (old self).get(result) is none and identical(@get(result), some(value))
  claim @last_number == old @last_number + 1 and @number_at(result) == @last_number
  claim @keeps_others(old self, result)

  // Slots are reused, so their numbers rise only with how many values are held at once.
  claim result < old @slots.size or every other: u32 { other > result or @get(other) is not none }

  @last_number = next_number(@last_number)
  filled = Slot { number: @last_number, value }
  if @vacant.pop() is some(slot) {
    @slots[slot] = filled
    return slot
  }

  @slots.push(filled)
  u32.of(@slots.size - 1) else too_many_items(@slots.size - 1)
}

pub fn Arena.remove(edit self, slot: u32) {
  proved require @get(slot) is not none
  claim @get(slot) is none and @last_number == old @last_number and @keeps_others(old self, slot)

  @slots[slot].number = vacant_number
  @vacant.push(slot)
}

pub fn Arena.at(self, slot: u32) -> edit Value { @slots[slot].value }

pub fn Arena.id_at<Value: Owned, Kind>(self, slot: u32) -> Id<Kind> {
  Id { number: @slots[slot].number, slot }
}

// Returns none once the id's value has been removed.
pub fn Arena.slot_of<Value: Owned, Kind>(self, id: Id<Kind>) -> u32? {
  if @slots.get(id.slot)?.number == id.number { id.slot } else { none }
}

// For proofs

pub spec fn Id.slot_number(self) -> u32 { @slot }

pub spec fn Arena.number_at(self, slot: u32) -> Int {
  if slot < @slots.size { @slots[slot].number } else { vacant_number }
}

pub spec fn Arena.get(self, slot: u32) -> Value? {
  if @number_at(slot) == vacant_number { none } else { @slots[slot].value }
}

pub spec fn Arena.find<Value: Owned, Kind>(self, id: Id<Kind>) -> Value? {
  if @number_at(id.slot) == id.number { @get(id.slot) } else { none }
}

pub spec fn Arena.keeps_others(self, before: Arena<Value>, slot: u32) -> Bool {
  every other: u32 {
    other == slot
      or (@number_at(other) == before.number_at(other)
        and identical(@get(other), before.get(other)))
  }
}
