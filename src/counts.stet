// The state of each variation's slot: its number, how many open items it has, and when it's due to
// be reclaimed.
//
// The slots that have no open item form a ring, in the order that they lost their last one:
//
//   anchor, reclaimed ..., oldest spare, ..., newest spare, anchor
//
// So reclaiming only moves the boundary, and changes a generation. A slot that has open items is a
// ring by itself. Whether a count passes 0 can't be predicted, so `hold` and `release` always make
// the same writes, and only choose between values.

import ./slots { Number, Slot, generation_of, number_of, slot_of }

// This slot never holds a variation.
const anchor: Slot = 0

// A slot that's reclaimed into this generation is retired, so that its numbers never repeat. It's
// low enough that a transition can keep the sum of two.
const last_generation: u32 = 0x7fff_fffe

// Variations that have open items are listed on shelves, by how many modifiers they have. A screen
// then reads runs of lines of one length, and the processor can predict where each line ends.
const shelf_count = 8

type ShelfNumber = u8 where it < shelf_count

// Only the first `size` slots are on the shelf. The rest are room to write in without a branch.
type Shelf { slots: List<Slot> = [], size: u32 = 0 }

type Tally {
  generation: u32 = 0,  // It's odd while the slot has a variation.
  waiting: u32 = 0,
  older: Slot,
  newer: Slot,
  position: u32 = 0,  // Where it is on its shelf, if any item is waiting.
  shelf: ShelfNumber = 0,
}

pub type Counts {
  tallies: List<Tally>,
  shelves: [Shelf; shelf_count],
  oldest_spare: Slot,  // It's the anchor if there are none.
  spares: Int,
  spare_limit: Size,
}

pub fn Counts.new(spare_limit: Size) -> Counts {
  Counts {
    tallies: [Tally { older: anchor, newer: anchor }],
    shelves: [Shelf {}; shelf_count],
    oldest_spare: anchor,
    spares: 0,
    spare_limit,
  }
}

// How many variations have open items.
pub fn Counts.in_use(self) -> Size { @shelves.sum(shelf => Int(shelf.size)) }

pub fn Counts.size(self) -> Size { @in_use() + @spares }

// Whether this number was given out and hasn't been reclaimed since. Any number may be asked about.
pub fn Counts.has(self, number: Number) -> Bool {
  tally = @tallies.get(slot_of(number)) else return false
  tally.generation == generation_of(number) and tally.generation % 2 == 1
}

pub fn Counts.is_kept(self, slot: Slot) -> Bool { @tallies[slot].generation % 2 == 1 }
pub fn Counts.generation_at(self, slot: Slot) -> u32 { @tallies[slot].generation }
pub fn Counts.number_at(self, slot: Slot) -> Number { number_of(slot, @tallies[slot].generation) }
pub fn Counts.waiting_at(self, slot: Slot) -> Size { @tallies[slot].waiting }

// Calls `visit` for each slot whose count isn't 0.
pub inline fn Counts.each_waiting(self, visit: fn(Slot)) {
  for shelf in @shelves {
    for slot in shelf.slots[..shelf.size] { visit(slot) }
  }
}

// Returns a slot for a variation with this many modifiers, which the caller then has to hold. It's
// the one that was reclaimed longest ago, if there is one.
pub inline fn Counts.vacancy(edit self, size: Size) -> Slot {
  var slot = @tallies[anchor].newer
  if slot == @oldest_spare { slot = @add_slot() }
  @tallies[slot].shelf = u8(min(size, shelf_count - 1))
  slot
}

// Counts one more item. If the slot had been reclaimed, it gets a new number.
pub inline fn Counts.hold(edit self, slot: Slot) {
  before = @tallies[slot]
  is_first = before.waiting == 0
  @spares -= Int(is_first) & Int(before.generation)
  @oldest_spare = if @oldest_spare == slot { before.newer } else { @oldest_spare }
  @link(before.older, before.newer)

  edit shelf = @shelves[before.shelf]
  if shelf.size >= shelf.slots.size { shelf.slots.push(anchor) }
  shelf.slots[shelf.size] = slot
  position = if is_first { shelf.size } else { before.position }
  shelf.size += u32(is_first)

  edit tally = @tallies[slot]
  tally.generation = before.generation | 1
  tally.waiting = before.waiting + 1
  tally.position = position
  @link(slot, slot)
}

// Counts one item fewer, and reclaims the oldest spare if that makes one too many. Returns that
// slot if it has now been retired, and so must never be held again.
pub inline fn Counts.release(edit self, slot: Slot) -> Slot? {
  before = @tallies[slot]
  is_last = before.waiting == 1
  @tallies[slot].waiting = before.waiting - 1

  // The end of the shelf takes this one's position, or else is put back where it was.
  edit shelf = @shelves[before.shelf]
  end = shelf.size - 1
  moved = shelf.slots[end]
  gap = if is_last { before.position } else { end }
  shelf.slots[gap] = moved
  shelf.size = end + u32(not is_last)
  @tallies[moved].position = gap

  next = if is_last { anchor } else { slot }
  @link(@tallies[next].older, slot)
  @link(slot, next)

  first_spare = if is_last { slot } else { anchor }
  oldest = if @oldest_spare == anchor { first_spare } else { @oldest_spare }
  spares = @spares + Int(is_last)
  is_over = spares > @spare_limit
  @spares = spares - Int(is_over)
  edit tally = @tallies[oldest]
  @oldest_spare = if is_over { tally.newer } else { oldest }
  tally.generation += u32(is_over)
  if tally.generation < last_generation { return none }

  @link(tally.older, tally.newer)
  oldest
}

inline fn Counts.link(edit self, older: Slot, newer: Slot) {
  @tallies[older].newer = newer
  @tallies[newer].older = older
}

fn Counts.add_slot(edit self) -> Slot {
  slot = u32.of(@tallies.size) else panic("all 2^32 slots are in use")
  @tallies.push(Tally { older: slot, newer: slot })
  slot
}
