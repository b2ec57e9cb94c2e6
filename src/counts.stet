// The state of each variation's slot: its number, how many open items it has, and when it's due to
// be reclaimed.
//
// The slots that have no open item form a ring, in the order that they lost their last one:
//
//   anchor, reclaimed ..., oldest spare, ..., newest spare, anchor
//
// So reclaiming only moves the boundary, and changes a generation. A slot that has open items is a
// ring by itself. Whether a count passes 0 can't be predicted, so `hold` and `release` always make
// the same writes, and only choose between values.

import ./slots { Number, Slot, generation_of, number_of, slot_of }

// This slot never holds a variation.
const anchor: Slot = 0

// A slot that's reclaimed into this generation is retired, so that its numbers never repeat. It's
// low enough that a transition can keep the sum of two.
const last_generation: u32 = 0x7fff_fffe

// Variations that have open items are listed on shelves, by how many modifiers they have. A screen
// then reads runs of lines of one length, and the processor can predict where each line ends.
const shelf_count = 8

type ShelfNumber = u8 where it < shelf_count

// Only the first `size` slots are on the shelf. The rest are room to write in without a branch.
type Shelf { slots: List<Slot> = [], size: u32 = 0 }

type Tally {
  generation: u32 = 0,  // It's odd while the slot has a variation.
  waiting: u32 = 0,
  older: Slot,
  newer: Slot,
  position: u32 = 0,  // Where it is on its shelf, if any item is waiting.
  shelf: ShelfNumber = 0,
}

pub type Counts {
  tallies: List<Tally>,
  shelves: [Shelf; shelf_count],
  newest_reclaimed: Slot,  // It's the anchor if there are none.
  room: Int,               // How many more spares may be kept.
  spare_limit: Size,
}

pub fn Counts.new(spare_limit: Size) -> Counts {
  Counts {
    tallies: [Tally { older: anchor, newer: anchor }],
    shelves: [Shelf {}; shelf_count],
    newest_reclaimed: anchor,
    room: spare_limit,
    spare_limit,
  }
}

// How many variations have open items.
pub fn Counts.in_use(self) -> Size { @shelves.sum(shelf => Int(shelf.size)) }

pub fn Counts.size(self) -> Size { @in_use() + @spare_limit - @room }

// Whether this number was given out and hasn't been reclaimed since. Any number may be asked about.
pub fn Counts.has(self, number: Number) -> Bool {
  tally = @tallies.get(slot_of(number)) else return false
  tally.generation == generation_of(number) and tally.generation % 2 == 1
}

pub fn Counts.is_kept(self, slot: Slot) -> Bool { @tallies[slot].generation % 2 == 1 }
pub fn Counts.generation_at(self, slot: Slot) -> u32 { @tallies[slot].generation }
pub fn Counts.number_at(self, slot: Slot) -> Number { number_of(slot, @tallies[slot].generation) }
pub fn Counts.waiting_at(self, slot: Slot) -> Size { @tallies[slot].waiting }

// Calls `visit` for each slot whose count isn't 0.
pub inline fn Counts.each_waiting(self, visit: fn(Slot)) {
  for shelf in @shelves {
    for slot in shelf.slots[..shelf.size] { visit(slot) }
  }
}

// Returns a slot for a variation with this many modifiers, which the caller then has to hold. It's
// the one that was reclaimed longest ago, if there is one.
pub inline fn Counts.vacancy(edit self, size: Size) -> Slot {
  slot = if @newest_reclaimed == anchor { @add_slot() } else { @tallies[anchor].newer }
  @tallies[slot].shelf = u8(min(size, shelf_count - 1))
  slot
}

// Counts one more item. If the slot had been reclaimed, it gets a new number.
pub inline fn Counts.hold(edit self, slot: Slot) {
  before = @tallies[slot]
  is_first = before.waiting == 0

  edit shelf = @shelves[before.shelf]
  end = shelf.size
  if end >= shelf.slots.size { shelf.slots.push(anchor) }
  shelf.slots[end] = slot
  shelf.size = end + u32(is_first)

  @room += Int(is_first) & Int(before.generation)
  @newest_reclaimed = pick(@newest_reclaimed == slot, before.older, @newest_reclaimed)
  @link(before.older, before.newer)

  edit tally = @tallies[slot]
  tally.generation = before.generation | 1
  tally.waiting = before.waiting + 1
  tally.position = pick(is_first, end, before.position)
  @link(slot, slot)
}

// Counts one item fewer, and reclaims the oldest spare if that makes one too many. Returns that
// slot if it has now been retired, and so must never be held again.
pub inline fn Counts.release(edit self, slot: Slot) -> Slot? {
  before = @tallies[slot]
  waiting = before.waiting - 1
  @tallies[slot].waiting = waiting

  // The end of the shelf takes this one's position, or else is put back where it was.
  edit shelf = @shelves[before.shelf]
  end = shelf.size - 1
  moved = shelf.slots[end]
  gap = pick(waiting == 0, before.position, end)
  shelf.slots[gap] = moved
  shelf.size = end + u32(waiting != 0)
  @tallies[moved].position = gap

  next = pick(waiting == 0, anchor, slot)
  @link(@tallies[next].older, slot)
  @link(slot, next)

  room = @room - Int(waiting == 0)
  @room = max(room, 0)
  oldest = @tallies[@newest_reclaimed].newer
  generation = @tallies[oldest].generation + u32(room < 0)
  @tallies[oldest].generation = generation
  if generation >= last_generation {
    @link(@newest_reclaimed, @tallies[oldest].newer)
    return oldest
  }

  @newest_reclaimed = pick(room < 0, oldest, @newest_reclaimed)
  none
}

// Chooses without a branch.
inline fn pick(condition: Bool, yes: u32, no: u32) -> u32 {
  no ^ ((yes ^ no) & (0 -% u32(condition)))
}

inline fn Counts.link(edit self, older: Slot, newer: Slot) {
  @tallies[older].newer = newer
  @tallies[newer].older = older
}

fn Counts.add_slot(edit self) -> Slot {
  slot = u32.of(@tallies.size) else panic("all 2^32 slots are in use")
  @tallies.push(Tally { older: slot, newer: slot })
  slot
}
