// Lists the variations that have open items, on shelves by how many modifiers they have. A screen
// then reads runs of lines of one length, and the processor can predict where each line ends.
//
// An item is usually edited right after it's opened, and passes through variations that no screen
// will see. So the latest item to come is loose: it's only shelved when another one comes.

import ./record { Record }
import ./row { Length, length_count, length_of }
import ./slots { Slot, no_slot, pick }

// Only the first `size` slots are on the shelf. The rest are room to write in without a branch.
type Shelf { slots: List<Slot> = [], size: u32 = 0 }

// A variation is on its shelf just when it has an item that isn't the loose one.
pub type Shelves { by_length: [Shelf; length_count], loose: Slot }

pub fn Shelves.new() -> Shelves {
  Shelves { by_length: [Shelf {}; length_count], loose: no_slot }
}

pub fn Shelves.shelved(self, length: Length) -> [Slot] {
  @by_length[length].slots[..@by_length[length].size]
}

// Returns the one variation that may have an open item and be on no shelf.
pub fn Shelves.unshelved(self, records: [Record]) -> Slot? {
  if records[@loose].tally.waiting == 1 { @loose } else { none }
}

pub fn Shelves.size(self, records: [Record]) -> Size {
  @by_length.sum(shelf => Int(shelf.size)) + Int(@unshelved(records) is not none)
}

// Call this before a variation's count goes up.
pub inline fn Shelves.add(edit self, edit records: [Record], slot: Slot) {
  previous = replace(edit @loose, slot)
  if previous == no_slot { return }

  edit record = records[previous]
  edit shelf = @by_length[length_of(record.row)]
  end = shelf.size
  if end < shelf.slots.size { shelf.slots[end] = previous } else { shelf.slots.push(previous) }
  is_first = record.tally.waiting == 1
  shelf.size = end + u32(is_first)
  record.position = pick(is_first, end, record.position)
}

// Call this before a variation's count goes down.
pub inline fn Shelves.remove(edit self, edit records: [Record], slot: Slot) {
  if slot == @loose {
    @loose = no_slot
    return
  }

  // The end of the shelf takes this one's position, or else is put back where it was.
  is_last = records[slot].tally.waiting == 1
  edit shelf = @by_length[length_of(records[slot].row)]
  end = shelf.size - 1
  moved = shelf.slots[end]
  gap = pick(is_last, records[slot].position, end)
  shelf.slots[gap] = moved
  shelf.size = end + u32(not is_last)
  records[moved].position = gap
}
