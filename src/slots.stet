// A list whose places are reused, but whose numbers never are. Items live in one, which is how an
// old number is kept from meaning something new.

// A number has its slot in the low 32 bits, and that slot's generation in the high 32.
pub type Number = u64
pub type Slot = u32

// No variation has this slot.
pub const no_slot: Slot = 0

// Chooses between slots without a branch. The compiler would make one for an `if` whose side is
// read from memory.
pub inline fn pick(condition: Bool, yes: u32, no: u32) -> u32 {
  no ^ ((yes ^ no) & (0 -% u32(condition)))
}

// A slot's generation goes up when it's filled and when it's emptied, so it's odd while it's in
// use. A vacant one's value is the next vacant slot.
type Cell { generation: u32, value: u32 }

const end_of_list: Slot = 0xffff_ffff

// A slot that's emptied into this generation is retired, since it would otherwise wrap around.
const last_generation: u32 = 0xffff_fffe

pub type Slots { cells: List<Cell>, vacant: Slot, pub readonly size: u32 }
  claim every pub method except [at] {
    every number: Number {
      if (old self).has_expired(number) { @has_expired(number) }
    }
  }

pub fn slot_of(number: Number) -> Slot { u32.wrap(number) }
pub fn generation_of(number: Number) -> u32 { u32(number >> 32) }
pub fn number_of(slot: Slot, generation: u32) -> Number { (u64(generation) << 32) | u64(slot) }

pub fn Slots.new() -> Slots { Slots { cells: [], vacant: end_of_list, size: 0 } }

// Whether this number was given out and hasn't been removed since. Any number may be asked about.
pub fn Slots.has(self, number: Number) -> Bool {
  claim if @has_expired(number) { not result }

  cell = @cells.get(slot_of(number)) else return false
  cell.generation == generation_of(number) and cell.generation % 2 == 1
}

// Whether a number's slot has moved on to a later generation.
pub spec fn Slots.has_expired(self, number: Number) -> Bool {
  slot_of(number) < @cells.size and generation_of(number) < @cells[slot_of(number)].generation
}

pub fn Slots.is_used(self, slot: Slot) -> Bool { @cells[slot].generation % 2 == 1 }

// The next two take a slot that's known to be in use.

pub fn Slots.at(self, slot: Slot) -> edit u32 { @cells[slot].value }

pub fn Slots.remove(edit self, slot: Slot) {
  require @is_used(slot)

  claim every number: Number {
    if (old self).has(number) and slot_of(number) == slot { @has_expired(number) }
  }

  edit cell = @cells[slot]
  cell.generation += 1
  if cell.generation < last_generation { cell.value = replace(edit @vacant, slot) }
  @size -= 1
}

pub inline fn Slots.insert(edit self, value: u32) -> Number {
  @size += 1
  slot = @vacant
  if edit @cells.get(slot) is some(cell) {
    cell.generation += 1
    @vacant = replace(edit cell.value, value)
    return number_of(slot, cell.generation)
  }

  if @cells.size >= end_of_list { panic("all the slots are in use") }
  @cells.push(Cell { generation: 1, value })
  number_of(u32(@cells.size - 1), 1)
}
