// Remembers where an edit of a variation leads. Each variation and edit has just one place in a
// flat table, so a lookup is one probe, and a newer transition overwrites whatever was there.

import ./counts { Counts }
import ./recipe { Edit }
import ./slots { Number }

// Both ends are whole numbers and not slots. Once either variation is gone, the transition is dead,
// even if its slot is used again, so nothing has to be found and erased.
type Transition { source: Number, change: u64, target: Number }

// No variation has the number 0.
const blank = Transition { source: 0, change: 0, target: 0 }

pub type Transitions { places: List<Transition> } where places.size > 0

pub fn Transitions.new(capacity: Size) -> Transitions {
  require capacity > 0

  Transitions { places: List.filled(capacity, blank) }
}

pub fn Transitions.recall(self, source: Number, change: Edit, variations: Counts) -> Number? {
  claim if result is some(target) { variations.has(target) }

  found = @places[@place_of(source, change)]
  is_match = found.source == source and found.change == code_of(change)
  if is_match and variations.has(found.target) { found.target } else { none }
}

pub fn Transitions.remember(edit self, source: Number, change: Edit, target: Number) {
  @places[@place_of(source, change)] = Transition { source, change: code_of(change), target }
}

// Slots and modifiers are often small and consecutive, and one multiplication would leave them in a
// pattern. The last step scales the hash to any size of table, without a division.
fn Transitions.place_of(self, source: Number, change: Edit) -> Int {
  mixed = (source *% 0x9e37_79b9_7f4a_7c15) +% (code_of(change) *% 0xbf58_476d_1ce4_e5b9)
  hash = (mixed ^ (mixed >> 32)) *% 0x94d0_49bb_1331_11eb
  Int(hash.mul_high(u64(@places.size)))
}

fn code_of(change: Edit) -> u64 {
  match change {
    :choose(modifier) => u64(modifier) * 2
    :remove(modifier) => u64(modifier) * 2 + 1
  }
}
