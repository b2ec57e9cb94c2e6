// Remembers where an edit of a variation leads. Each variation and edit has just one place in a
// flat table, so a lookup is one probe, and a newer transition overwrites whatever was there.

import ./recipe { Edit }
import ./record { Record }
import ./slots { Slot }

// The key has the source's slot and the modifier. The stamp is the sum of both ends' generations,
// which only ever rise. So once either variation is gone, the transition is dead, even if its slot
// is used again, and nothing has to be found and erased. Both generations are odd, which leaves the
// stamp's low bit to say whether the edit is a removal.
type Transition { key: u64, target: Slot, stamp: u32 }

// No variation has the slot 0.
const blank = Transition { key: 0, target: 0, stamp: 0 }

pub type Transitions { places: List<Transition> } where places.size > 0

pub fn Transitions.new(capacity: Size) -> Transitions {
  require capacity > 0

  Transitions { places: List.filled(capacity, blank) }
}

// The source has to be a variation that's kept.
pub inline fn Transitions.recall(self, source: Slot, change: Edit, records: [Record]) -> Slot? {
  claim if result is some(target) { records[target].tally.is_kept() }

  // The three tests share a branch, since it's hard to predict which of them will fail.
  found = @places[@place_of(source, change)]
  differences = (found.key ^ key_of(source, change))
    | u64(found.stamp ^ stamp_of(source, change, found.target, records))
    | u64(not records[found.target].tally.is_kept())
  if differences == 0 { found.target } else { none }
}

// Both ends have to be variations that are kept.
pub inline fn Transitions.remember(
  edit self,
  source: Slot,
  change: Edit,
  target: Slot,
  records: [Record],
) {
  stamp = stamp_of(source, change, target, records)
  @places[@place_of(source, change)] = Transition { key: key_of(source, change), target, stamp }
}

// Slots and modifiers are often small and consecutive, and one multiplication would leave them in a
// pattern. The last step scales the hash to any size of table, without a division.
inline fn Transitions.place_of(self, source: Slot, change: Edit) -> Int {
  mixed = key_of(source, change) *% 0x9e37_79b9_7f4a_7c15
  hash = mixed *% (mixed.rotate_left(32) ^ u64(change is :remove(_)))
  Int(hash.mul_high(u64(@places.size)))
}

inline fn key_of(source: Slot, change: Edit) -> u64 {
  match change {
    :choose(modifier) | :remove(modifier) => (u64(modifier) << 32) | u64(source)
  }
}

inline fn stamp_of(source: Slot, change: Edit, target: Slot, records: [Record]) -> u32 {
  (records[source].tally.generation + records[target].tally.generation) ^ u32(change is :remove(_))
}
