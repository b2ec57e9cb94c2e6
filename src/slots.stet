// A list whose slots are reused, but whose numbers never are. Items live in one, which is how an
// old number is kept from meaning something new.

// A number has its slot in the low 32 bits, and that slot's generation in the high 32.
pub type Number = u64
pub type Slot = u32

// No variation has this slot.
pub const no_slot: Slot = 0

// A slot's generation goes up when it's filled and when it's emptied, so it's odd while it's in
// use. A vacant one's value is the next vacant slot.
type Cell { generation: u32, value: u32 }

const end_of_list: Slot = 0xffff_ffff

// A slot that's emptied into this generation is retired, since it would otherwise wrap around.
const last_generation: u32 = 0xffff_fffe

pub type Slots {
  cells: List<Cell>,
  vacant: Slot,
  pub readonly size: u32,
  chain: ProofOnly<List<Slot>> = proof_only([]),  // The vacant slots, ending with the next to fill.
}
  claim @cells.size <= end_of_list and @size == @cells.count(cell => cell.generation % 2 == 1)
  claim every slot in @chain { slot < @cells.size and @cells[slot].generation % 2 == 0 }
  claim every j in 0..@chain.size {
    every i in 0..j { @chain[i] != @chain[j] }
  }
  claim @vacant == (@chain.last() else end_of_list)
  claim every i, slot in @chain {
    @cells.get(slot) is some(cell)
      and cell.value == if i == 0 { end_of_list } else { @chain[i - 1] }
  }
  claim every pub method {
    every number: Number {
      if (old self).has_expired(number) { @has_expired(number) }
    }
  }

pub fn slot_of(number: Number) -> Slot { u32.wrap(number) }
pub fn generation_of(number: Number) -> u32 { u32(number >> 32) }

pub fn number_of(slot: Slot, generation: u32) -> Number {
  claim slot_of(result) == slot and generation_of(result) == generation

  (u64(generation) << 32) | u64(slot)
}

pub fn Slots.new() -> Slots {
  claim every number: Number { not result.has(number) and not result.has_expired(number) }
  claim every value: u32 { result.count_of(value) == 0 }

  Slots { cells: [], vacant: end_of_list, size: 0 }
}

// Whether this number was given out and hasn't been removed since. Any number may be asked about.
pub fn Slots.has(self, number: Number) -> Bool {
  claim if @has_expired(number) { not result }

  cell = @cells.get(slot_of(number)) else return false
  cell.generation == generation_of(number) and cell.generation % 2 == 1
}

// Whether a number's slot has moved on to a later generation.
pub spec fn Slots.has_expired(self, number: Number) -> Bool {
  slot_of(number) < @cells.size and generation_of(number) < @cells[slot_of(number)].generation
}

pub fn Slots.is_used(self, slot: Slot) -> Bool { @cells[slot].generation % 2 == 1 }

// The next four take a slot that's known to be in use.

pub fn Slots.number_at(self, slot: Slot) -> Number { number_of(slot, @cells[slot].generation) }

pub fn Slots.at(self, slot: Slot) -> u32 { @cells[slot].value }

pub inline fn Slots.set(edit self, slot: Slot, value: u32) {
  proved require slot < @cells.size and @is_used(slot)

  claim every number: Number {
    @get(number)
      == if (old self).has(number) and slot_of(number) == slot {
        some(value)
      } else {
        (old self).get(number)
      }
  }

  claim every other: u32 {
    @count_of(other)
      == (old self).count_of(other) - Int(other == (old self).at(slot)) + Int(other == value)
  }

  @cells[slot].value = value
}

pub fn Slots.remove(edit self, slot: Slot) {
  require @is_used(slot)

  claim every number: Number {
    if (old self).has(number) and slot_of(number) == slot { @has_expired(number) }
  }

  claim every number: Number {
    @get(number) == if slot_of(number) == slot { none } else { (old self).get(number) }
  }

  claim every value: u32 {
    @count_of(value) == (old self).count_of(value) - Int(value == (old self).at(slot))
  }

  edit cell = @cells[slot]
  cell.generation += 1
  if cell.generation < last_generation {
    cell.value = replace(edit @vacant, slot)
    @chain = proof_only(@chain + [slot])
  }

  @size -= 1
}

pub inline fn Slots.insert(edit self, value: u32) -> Number {
  claim not (old self).has(result) and not (old self).has_expired(result)
  claim every number: Number {
    @get(number) == if number == result { some(value) } else { (old self).get(number) }
  }

  claim every other: u32 {
    @count_of(other) == (old self).count_of(other) + Int(other == value)
  }

  @size += 1
  slot = @vacant
  if edit @cells.get(slot) is some(cell) {
    cell.generation += 1
    @vacant = replace(edit cell.value, value)
    @chain = proof_only(@chain[..@chain.size - 1])
    return number_of(slot, cell.generation)
  }

  if @cells.size >= end_of_list { panic("all the slots are in use") }
  @cells.push(Cell { generation: 1, value })
  number_of(u32(@cells.size - 1), 1)
}

// What a number's slot holds, if the number is in use.
pub spec fn Slots.get(self, number: Number) -> u32? {
  if @has(number) { @cells[slot_of(number)].value } else { none }
}

// The same, for whichever number the slot has now.
pub spec fn Slots.held_at(self, slot: Slot) -> u32? {
  cell = try @cells.get(slot)
  if cell.generation % 2 == 1 { cell.value } else { none }
}

// How many slots in use hold this value.
pub spec fn Slots.count_of(self, value: u32) -> Int {
  opaque
  @cells.count(cell => cell.generation % 2 == 1 and cell.value == value)
}

// The numbers that are in use.
pub spec fn Slots.numbers(self) -> [Number] { numbers_in(@cells) }

spec fn numbers_in(cells: [Cell]) -> [Number] {
  last = cells.last() else return []
  before = numbers_in(cells[..cells.size - 1])
  if last.generation % 2 == 0 or cells.size > end_of_list { return before }
  before + [number_of(u32(cells.size - 1), last.generation)]
}

pub proof fn held_values_are_counted(slots: Slots, number: Number) {
  claim if slots.get(number) is some(value) { slots.count_of(value) > 0 }
}

pub proof fn numbers_are_those_in_use(slots: Slots) {
  claim every number: Number { slots.numbers().count_of(number) == Int(slots.has(number)) } by {
    listed_once(slots, number, slots.cells.size)
  }

  claim slots.numbers().size == slots.size by { counted_alike(slots, 0, slots.cells.size) }
  claim every value: u32 {
    slots.count_of(value) == slots.numbers().count(number => slots.get(number) == value)
  } by {
    counted_alike(slots, value, slots.cells.size)
  }
}

proof fn listed_once(slots: Slots, number: Number, end: Int) {
  require 0 <= end <= slots.cells.size
  claim numbers_in(slots.cells[..end]).count_of(number)
    == Int(slots.has(number) and slot_of(number) < end)

  if end > 0 { listed_once(slots, number, end - 1) }
}

proof fn counted_alike(slots: Slots, value: u32, end: Int) {
  require 0 <= end <= slots.cells.size
  claim numbers_in(slots.cells[..end]).size
    == slots.cells[..end].count(cell => cell.generation % 2 == 1)
  claim numbers_in(slots.cells[..end]).count(number => slots.get(number) == value)
    == slots.cells[..end].count(cell => cell.generation % 2 == 1 and cell.value == value)

  if end > 0 { counted_alike(slots, value, end - 1) }
}
