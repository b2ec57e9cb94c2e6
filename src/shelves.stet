// Lists the variations that have open items, on shelves by how many modifiers they have. A screen
// then reads runs of lines of one length, and the processor can predict where each line ends.
//
// An item is usually edited right after it's opened, and passes through variations that no screen
// will see. So the latest item to come is loose: it's only shelved when another one comes.

import ./branchless
import ./record { Record }
import ./row { Length, length_count, length_of, size_of }
import ./slots { Slot, no_slot }

// Only the first `size` slots are on the shelf. The rest are room to write in without a branch.
type Shelf { slots: List<Slot> = [], size: u32 = 0 }

// A variation is on its shelf just when it has an item that isn't the loose one.
pub type Shelves { by_length: [Shelf; length_count], loose: Slot }

pub fn Shelves.new() -> Shelves {
  claim result.is_valid([Record(no_slot)])

  Shelves { by_length: [Shelf {}; length_count], loose: no_slot }
}

pub fn Shelves.shelved(self, length: Length) -> [Slot] {
  @by_length[length].slots[..@by_length[length].size]
}

// Returns the one variation that may have an open item and be on no shelf.
pub fn Shelves.unshelved(self, records: [Record]) -> Slot? {
  claim if @is_valid(records) {
    every n, record in records {
      (result == n) == (record.tally.waiting > 0 and not @is_shelved(records, n))
    }
  }

  if records[@loose].tally.waiting == 1 { @loose } else { none }
}

pub fn Shelves.size(self, records: [Record]) -> Size {
  @by_length.sum(shelf => Int(shelf.size)) + Int(@unshelved(records) is not none)
}

// Call this before a variation's count goes up.
pub inline fn Shelves.add(edit self, edit records: [Record], slot: Slot) {
  proved require @is_valid(records) and no_slot < slot < records.size

  claim @is_ready_for(records, slot, 1) and only_positions_changed(old records, records)

  previous = replace(edit @loose, slot)
  if previous == no_slot { return }

  edit record = records[previous]
  edit shelf = @by_length[length_of(record.row)]
  end = shelf.size
  if end < shelf.slots.size { shelf.slots[end] = previous } else { shelf.slots.push(previous) }
  is_first = record.tally.waiting == 1
  shelf.size = end + u32(is_first)
  record.position = branchless.pick(is_first, end, record.position)
}

// Call this before a variation's count goes down.
pub inline fn Shelves.remove(edit self, edit records: [Record], slot: Slot) {
  proved require @is_valid(records) and slot < records.size and records[slot].tally.waiting > 0

  claim @is_ready_for(records, slot, -1) and only_positions_changed(old records, records)

  if slot == @loose {
    @loose = no_slot
    return
  }

  // The end of the shelf takes this one's position, or else is put back where it was.
  is_last = records[slot].tally.waiting == 1
  edit shelf = @by_length[length_of(records[slot].row)]
  end = shelf.size - 1
  moved = shelf.slots[end]
  gap = branchless.pick(is_last, records[slot].position, end)
  shelf.slots[gap] = moved
  shelf.size = end + u32(not is_last)
  records[moved].position = gap
}

pub spec fn Shelves.is_valid(self, records: [Record]) -> Bool { @is_ready_for(records, no_slot, 0) }

pub spec fn Shelves.is_shelved(self, records: [Record], n: Int) -> Bool {
  0 < n < records.size and records[n].tally.waiting > Int(n == @loose)
}

// Whether the shelves will be right once one slot's count has changed by this much.
pub spec fn Shelves.is_ready_for(self, records: [Record], slot: Slot, change: Int) -> Bool {
  opaque
  @loose < records.size
    and count_after(records, no_slot, slot, change) == 0
    and (@loose == no_slot or count_after(records, @loose, slot, change) > 0)
    and (every length, shelf in @by_length {
      shelf.size <= shelf.slots.size and every position in 0..shelf.size {
        n = shelf.slots[position]
        n < records.size
          and count_after(records, n, slot, change) > Int(n == @loose)
          and length_of(records[n].row) == length
          and records[n].position == position
      }
    })
    and every n, record in records {
      shelf = @by_length[length_of(record.row)]
      if count_after(records, n, slot, change) > Int(n == @loose) {
        record.position < shelf.size and shelf.slots.get(record.position) == n
      }
    }
}

spec fn count_after(records: [Record], n: Int, slot: Slot, change: Int) -> Int {
  require 0 <= n < records.size

  records[n].tally.waiting + if n == slot { change } else { 0 }
}

pub spec fn only_positions_changed(before: [Record], after: [Record]) -> Bool {
  after.size == before.size
    and every n, was in before { after[n] == Record { ..was, position: after[n].position } }
}

// The shelves only depend on the counts, and on the length and position of what's waiting.
pub proof fn shelves_stay_valid(
  shelves: Shelves,
  before: [Record],
  after: [Record],
  slot: Slot,
  change: Int,
) {
  require shelves.is_ready_for(before, slot, change), after.size >= before.size
  require every n, now in after {
    if n >= before.size {
      now.tally.waiting == 0
    } else {
      now.tally.waiting == count_after(before, n, slot, change)
        and (now.tally.waiting == 0
          or (now.position == before[n].position and size_of(now.row) == size_of(before[n].row)))
    }
  }

  claim shelves.is_valid(after)
}

// A shelf has just the shelved slots of its length, each at its own position.
pub proof fn shelf_is_exact(shelves: Shelves, records: [Record], length: Length) {
  require shelves.is_valid(records)
  claim every position, slot in shelves.shelved(length) {
    shelves.is_shelved(records, slot)
      and length_of(records[slot].row) == length
      and records[slot].position == position
  }

  claim every n, record in records {
    if shelves.is_shelved(records, n) and length_of(record.row) == length {
      shelves.shelved(length).get(record.position) == n
    }
  }
}
