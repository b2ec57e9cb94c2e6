// How many open items each variation has, and when it's due to be reclaimed.
//
// The slots that have no open item form a ring, in the order that they lost their last one:
//
//   anchor, reclaimed ..., oldest spare, ..., newest spare, anchor
//
// So reclaiming only moves the boundary, and changes a generation. A slot that has open items is a
// ring by itself. Whether a count passes 0 can't be predicted, so `hold` and `release` always make
// the same writes, and only choose between values.

import ./record { Record }
import ./row { row_capacity, size_of }
import ./slots { Slot }

// This slot never holds a variation.
const anchor: Slot = 0

// A slot that's reclaimed into this generation is retired, so that its numbers never repeat. It's
// low enough that a transition can keep the sum of two.
const last_generation: u32 = 0x7fff_fffe

// Variations that have open items are listed on shelves, by how many modifiers they have. A screen
// then reads runs of lines of one length, and the processor can predict where each line ends.
// The last shelf has all those that are too long for a row.
const shelf_count = row_capacity + 2

// Only the first `size` slots are on the shelf. The rest are room to write in without a branch.
type Shelf { slots: List<Slot> = [], size: u32 = 0 }

pub type Tally {
  pub readonly generation: u32,  // It's odd while the slot has a variation.
  pub readonly waiting: u32,
  older: Slot,
  newer: Slot,
  position: u32,  // Where it is on its shelf, if any item is waiting.
}

pub fn Tally.new(slot: Slot) -> Tally {
  Tally { generation: 0, waiting: 0, older: slot, newer: slot, position: 0 }
}

pub fn Tally.is_kept(self) -> Bool { @generation % 2 == 1 }

pub type Counts {
  shelves: [Shelf; shelf_count],
  newest_reclaimed: Slot,  // It's the anchor if there are none.
  room: Int,               // How many more spares may be kept.
  spare_limit: Size,
}

pub fn Counts.new(spare_limit: Size) -> Counts {
  Counts {
    shelves: [Shelf {}; shelf_count],
    newest_reclaimed: anchor,
    room: spare_limit,
    spare_limit,
  }
}

// How many variations have open items.
pub fn Counts.in_use(self) -> Size { @shelves.sum(shelf => Int(shelf.size)) }

pub fn Counts.size(self) -> Size { @in_use() + @spare_limit - @room }

// Returns the waiting slots that have this many modifiers, or for `row_capacity + 1`, any more.
pub fn Counts.waiting_with(self, size: Int) -> [Slot] {
  @shelves[size].slots[..@shelves[size].size]
}

// Returns a reclaimed slot, if there is one. It stays vacant until it's held.
pub fn Counts.vacancy(self) -> Slot? {
  if @newest_reclaimed == anchor { none } else { @newest_reclaimed }
}

// Counts one more item. If the slot had been reclaimed, it gets a new number.
pub inline fn Counts.hold(edit self, edit records: [Record], slot: Slot) {
  before = records[slot].tally
  is_first = before.waiting == 0

  edit shelf = @shelves[shelf_of(records[slot])]
  end = shelf.size
  if end >= shelf.slots.size { shelf.slots.push(anchor) }
  shelf.slots[end] = slot
  shelf.size = end + u32(is_first)

  @room += Int(is_first) & Int(before.generation)
  @newest_reclaimed = pick(@newest_reclaimed == slot, before.older, @newest_reclaimed)
  link(edit records, before.older, before.newer)
  records[slot].tally = Tally {
    generation: before.generation | 1,
    waiting: before.waiting + 1,
    older: slot,
    newer: slot,
    position: pick(is_first, end, before.position),
  }
}

// Counts one item fewer, and reclaims the oldest spare if that makes one too many. Returns that
// slot if it has now been retired, and so must never be held again.
pub inline fn Counts.release(edit self, edit records: [Record], slot: Slot) -> Slot? {
  before = records[slot].tally
  waiting = before.waiting - 1
  records[slot].tally.waiting = waiting

  // The end of the shelf takes this one's position, or else is put back where it was.
  edit shelf = @shelves[shelf_of(records[slot])]
  end = shelf.size - 1
  moved = shelf.slots[end]
  gap = pick(waiting == 0, before.position, end)
  shelf.slots[gap] = moved
  shelf.size = end + u32(waiting != 0)
  records[moved].tally.position = gap

  next = pick(waiting == 0, anchor, slot)
  link(edit records, records[next].tally.older, slot)
  link(edit records, slot, next)

  room = @room - Int(waiting == 0)
  @room = max(room, 0)
  oldest = records[@newest_reclaimed].tally.newer
  generation = records[oldest].tally.generation + u32(room < 0)
  records[oldest].tally.generation = generation
  if generation >= last_generation {
    link(edit records, @newest_reclaimed, records[oldest].tally.newer)
    return oldest
  }

  @newest_reclaimed = pick(room < 0, oldest, @newest_reclaimed)
  none
}

inline fn shelf_of(record: Record) -> Int { min(Int(size_of(record.row)), shelf_count - 1) }

inline fn link(edit records: [Record], older: Slot, newer: Slot) {
  records[older].tally.newer = newer
  records[newer].tally.older = older
}

// Chooses without a branch.
inline fn pick(condition: Bool, yes: u32, no: u32) -> u32 {
  no ^ ((yes ^ no) & (0 -% u32(condition)))
}
