// How many open items each variation has, by its slot, and which unused one to reclaim next.
//
// A variation joins a queue when its count falls to 0. It isn't taken out when it's used again,
// which keeps an edit cheap. Instead it's looked at when it reaches the front.

import ./slots { Slot }

// Variations that have open items are listed on shelves, by how many modifiers they have. A screen
// then reads runs of lines of one length, and the processor can predict where each line ends.
const shelf_count = 8

type ShelfNumber = u8 where it < shelf_count

// Only the first `size` slots are on the shelf. The rest are room to write in without a branch.
type Shelf { slots: List<Slot> = [], size: Size = 0 }

type Tally {
  waiting: u32 = 0,
  position: u32 = 0,  // Where it is on its shelf, if any item is waiting.
  shelf: ShelfNumber = 0,
  is_queued: Bool = false,
  was_reused: Bool = false,  // Whether an item has come to it since it joined the queue.
}

pub type Counts {
  tallies: List<Tally>,
  shelves: [Shelf; shelf_count],
  queue: Deque<Slot>,
  pub readonly in_use: Size,  // How many of the counts aren't 0.
}

pub fn Counts.new() -> Counts {
  Counts { tallies: [], shelves: [Shelf {}; shelf_count], queue: Deque(), in_use: 0 }
}

// One more than the highest slot that has been counted.
pub fn Counts.span(self) -> Size { @tallies.size }

pub fn Counts.waiting_at(self, slot: Slot) -> Size { @tallies[slot].waiting }

// Calls `visit` for each slot whose count isn't 0.
pub inline fn Counts.each_waiting(self, visit: fn(Slot)) {
  for shelf in @shelves {
    for slot in shelf.slots[..shelf.size] { visit(slot) }
  }
}

// Says how many modifiers a slot's variation has, before it's counted.
pub fn Counts.describe(edit self, slot: Slot, size: Size) {
  if slot >= @tallies.size { @tallies.grow_to(Int(slot) + 1, Tally {}) }
  @tallies[slot].shelf = u8(min(size, shelf_count - 1))
}

pub inline fn Counts.hold(edit self, slot: Slot) {
  edit tally = @tallies[slot]
  edit shelf = @shelves[tally.shelf]
  if shelf.size >= shelf.slots.size { shelf.slots.push(0) }
  shelf.slots[shelf.size] = slot
  tally.position = if tally.waiting == 0 { u32(shelf.size) } else { tally.position }
  shelf.size += Int(tally.waiting == 0)

  @in_use += Int(tally.waiting == 0)
  tally.waiting += 1
  tally.was_reused = tally.is_queued
}

pub inline fn Counts.release(edit self, slot: Slot) {
  // The last on the shelf takes this one's position, or else is put back where it was.
  before = @tallies[slot]
  edit shelf = @shelves[before.shelf]
  last = shelf.slots[shelf.size - 1]
  gap = if before.waiting == 1 { before.position } else { u32(shelf.size - 1) }
  shelf.slots[gap] = last
  shelf.size -= Int(before.waiting == 1)
  @tallies[last].position = gap

  edit tally = @tallies[slot]
  tally.waiting -= 1
  @in_use -= Int(tally.waiting == 0)

  // Whether a count reaches 0 is hard to predict, so that doesn't get a branch of its own.
  if (tally.waiting == 0) & (not tally.is_queued) {
    tally.is_queued = true
    @queue.push_back(slot)
  }
}

// Picks a slot whose count is 0, and forgets it. One that was reused goes around again, so that a
// run of one-off orders doesn't push out the popular ones.
pub fn Counts.take_unused(edit self) -> Slot? {
  loop {
    slot = try @queue.pop_front()
    edit tally = @tallies[slot]
    tally.is_queued = tally.waiting == 0 and tally.was_reused
    tally.was_reused = false
    if tally.is_queued { @queue.push_back(slot) } else if tally.waiting == 0 { return slot }
  }
}
