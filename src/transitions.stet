// Remembers where an edit of a variation leads. Each variation and edit has just one place in a
// flat table, so a lookup is one probe, and a newer transition overwrites whatever was there.
//
// Most transitions soon die with one of their ends, so the table starts small. It grows toward its
// limit only while more room would help.

import ./recipe { Edit }
import ./record { Record }
import ./slots { Slot, no_slot }

// The key has the source's slot and the modifier. The stamp is the sum of both ends' generations,
// which only ever rise. So once either variation is gone, the transition is dead, even if its slot
// is used again, and nothing has to be found and erased. Both generations are odd, which leaves the
// stamp's low bit to say whether the edit is a removal.
type Transition { key: u64, target: Slot, stamp: u32 }

const blank = Transition { key: 0, target: no_slot, stamp: 0 }
const first_size = 1024

pub type Transitions {
  places: List<Transition>,
  limit: Size,
  pub readonly misses: Int,
  next_review: Int,  // The size is reviewed after as many misses as there are places.
  avoidable: Int,    // How many since the last review led to a variation that was already kept.
} where places.size > 0

pub fn Transitions.new(limit: Size) -> Transitions {
  require limit > 0

  size = min(first_size, limit)
  Transitions {
    places: List.filled(size, blank),
    limit,
    misses: 0,
    next_review: size,
    avoidable: 0,
  }
}

// The source has to be a variation that's kept.
pub inline fn Transitions.recall(self, source: Slot, change: Edit, records: [Record]) -> Slot? {
  claim if result is some(target) { records[target].tally.is_kept() }

  // The three tests share a branch, since it's hard to predict which of them will fail.
  key = key_of(source, change)
  found = @places[@place_of(key, change is :remove(_))]
  differences = (found.key ^ key)
    | u64(found.stamp ^ stamp_of(source, change, found.target, records))
    | u64(not records[found.target].tally.is_kept())
  if differences == 0 { found.target } else { none }
}

// Records an edit that had to be worked out. The source has to be kept, and the target has to be
// kept or about to be held.
pub inline fn Transitions.remember(
  edit self,
  source: Slot,
  change: Edit,
  target: Slot,
  records: [Record],
) {
  key = key_of(source, change)
  stamp = stamp_of(source, change, target, records)
  @places[@place_of(key, change is :remove(_))] = Transition { key, target, stamp }

  @misses += 1
  @avoidable += Int(records[target].tally.is_kept())
  if @misses == @next_review { @review(records.size) }
}

fn Transitions.review(edit self, slot_count: Size) {
  is_cramped = @avoidable > @places.size / 2 or slot_count > @places.size
  if is_cramped and @places.size < @limit { @grow_to(min(2 * @places.size, @limit)) }
  @next_review = @misses + @places.size
  @avoidable = 0
}

fn Transitions.grow_to(edit self, size: Size) {
  require size > 0

  for transition in replace(edit @places, List.filled(size, blank)) {
    if transition != blank {
      @places[@place_of(transition.key, transition.stamp % 2 == 1)] = transition
    }
  }
}

// Slots and modifiers are often small and consecutive, and one multiplication would leave them in a
// pattern. The last step scales the hash to any size of table, without a division.
inline fn Transitions.place_of(self, key: u64, is_removal: Bool) -> Int {
  mixed = key *% 0x9e37_79b9_7f4a_7c15
  hash = mixed *% (mixed.rotate_left(32) ^ u64(is_removal))
  Int(hash.mul_high(u64(@places.size)))
}

inline fn key_of(source: Slot, change: Edit) -> u64 {
  match change {
    :choose(modifier) | :remove(modifier) => (u64(modifier) << 32) | u64(source)
  }
}

// A reclaimed target counts with the generation that holding it would give it.
inline fn stamp_of(source: Slot, change: Edit, target: Slot, records: [Record]) -> u32 {
  sum = records[source].tally.generation + (records[target].tally.generation | 1)
  sum ^ u32(change is :remove(_))
}
