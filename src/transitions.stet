// Remembers where an edit of a variation leads. Each variation and edit has just one bin in a
// flat table, so a lookup is one probe, and a newer transition overwrites whatever was there.
//
// Most transitions soon die with one of their ends, so the table starts small. It grows toward its
// limit while more room seems likely to help.

import ./menu { Modifier }
import ./recipe { Edit }
import ./record { Record }
import ./slots { Number, Slot, generation_of, no_slot, number_of, slot_of }

// The key has the source's slot and the modifier. The stamp is the sum of both ends' generations,
// which only ever rise. So once either variation is gone, the transition is dead, even if its slot
// is used again, and nothing has to be found and erased. Both generations are odd, which leaves the
// stamp's low bit to say whether the edit is a removal.
type Transition { key: u64, target: Slot, stamp: u32 }

const blank = Transition { key: 0, target: no_slot, stamp: 0 }
const first_size = 1024

// Edits that are never made again can look as if they need more room, so the variations set a limit
// too. This is enough for a small menu, where every edit of every variation is worth remembering.
const bins_per_slot = 64

// What a transition stands for: an edit, and the numbers of the variations at both its ends.
pub spec data Link { from: Number, change: Edit, to: Number }

pub type Transitions {
  bins: List<Transition>,
  pub readonly limit: Size,
  pub readonly misses: Int,
  next_review: Int,  // The size is reviewed after as many misses as there are bins.
  avoidable: Int,  // How many since the last review led to a variation that was already kept.
  pub readonly links: ProofOnly<List<Link>> = proof_only([]),  // All that it was ever told.
} where bins.size > 0
  claim every bin in @bins { bin.is_one_of(@links) }

pub fn Transitions.new(limit: Size) -> Transitions {
  require limit > 0

  claim result.links.is_empty() and result.limit == limit and result.is_small_enough_for(0)

  size = min(first_size, limit)
  Transitions { bins: List.filled(size, blank), limit, misses: 0, next_review: size, avoidable: 0 }
}

pub inline fn Transitions.recall(self, source: Slot, change: Edit, records: [Record]) -> Slot? {
  proved require source < records.size and fits_in_stamps(records)
  proved require every link in @links { link.is_in_the_past(records) }

  spec is_from_a_variation = source != no_slot and records[source].tally.is_kept()
  claim if result is some(target) { target < records.size and records[target].tally.is_kept() }

  // It only leads from and to the very variations that it was remembered for, by their numbers.
  claim if is_from_a_variation and result is some(target) {
    @links.has(link_of(source, change, target, records))
  }

  // The three tests share a branch, since it's hard to predict which of them will fail.
  key = key_of(source, change)
  found = @bins[@bin_of(key, change is :remove(_))]
  differences = (found.key ^ key)
    | u64(found.stamp ^ stamp_of(source, change, found.target, records))
    | u64(not records[found.target].tally.is_kept())
  prove (differences == 0)
    == (found.key == key
      and found.stamp == stamp_of(source, change, found.target, records)
      and records[found.target].tally.is_kept())

  // Generations only rise, so an older link has the same sum only if it's this very one.
  prove if is_from_a_variation and differences == 0 {
    found.is_made_from(link_of(source, change, found.target, records))
  }

  if differences == 0 { found.target } else { none }
}

// Records an edit that had to be worked out. The target has to be kept or about to be held.
pub inline fn Transitions.remember(
  edit self,
  source: Slot,
  change: Edit,
  target: Slot,
  records: [Record],
) {
  proved require source < records.size and records[source].tally.is_kept()
  proved require target < records.size and fits_in_stamps(records)

  claim @links == old @links + [link_of(source, change, target, records)]
  claim if (old self).is_small_enough_for(records.size) { @is_small_enough_for(records.size) }

  @links = proof_only(@links + [link_of(source, change, target, records)])
  key = key_of(source, change)
  stamp = stamp_of(source, change, target, records)
  prove Transition { key, target, stamp }.is_made_from(link_of(source, change, target, records))
  @bins[@bin_of(key, change is :remove(_))] = Transition { key, target, stamp }

  @misses += 1
  @avoidable += Int(records[target].tally.is_kept())
  if @misses == @next_review { @review(records.size) }
}

fn Transitions.review(edit self, slot_count: Size) {
  claim if (old self).is_small_enough_for(slot_count) { @is_small_enough_for(slot_count) }

  is_cramped = @avoidable > @bins.size / 2 or slot_count > @bins.size
  most = min(@limit, bins_per_slot * slot_count)
  if is_cramped and @bins.size < most { @grow_to(min(2 * @bins.size, most)) }
  @next_review = @misses + @bins.size
  @avoidable = 0
}

fn Transitions.grow_to(edit self, size: Size) {
  require size > 0

  claim @bins.size == size

  for transition in replace(edit @bins, List.filled(size, blank)) {
    if transition != blank {
      @bins[@bin_of(transition.key, transition.stamp % 2 == 1)] = transition
    }
  }
}

// Slots and modifiers are often small and consecutive, and one multiplication would leave them in a
// pattern. The last step scales the hash to any size of table, without a division.
//
// Marked `inline`, it left `recall` with a test that the bin is in range, which its claim removes.
fn Transitions.bin_of(self, key: u64, is_removal: Bool) -> Int {
  claim 0 <= result < @bins.size

  mixed = key *% 0x9e37_79b9_7f4a_7c15
  hash = mixed *% (mixed.rotate_left(32) ^ u64(is_removal))
  Int(hash.mul_high(u64(@bins.size)))
}

// Packs the source and the modifier into one word, so that one comparison tests both.
inline fn key_of(source: Slot, change: Edit) -> u64 {
  claim u32.wrap(result) == source and result >> 32 == u32(modifier_of(change))

  match change {
    :choose(modifier) | :remove(modifier) => (u64(modifier) << 32) | u64(source)
  }
}

// A reclaimed target counts with the generation that holding it would give it.
inline fn stamp_of(source: Slot, change: Edit, target: Slot, records: [Record]) -> u32 {
  proved require source < records.size and target < records.size and fits_in_stamps(records)

  claim never panics
  claim if records[source].tally.is_kept() {
    result
      == records[source].tally.generation
        + (records[target].tally.generation | 1)
        + Int(change is :remove(_))
  }

  sum = records[source].tally.generation + (records[target].tally.generation | 1)
  sum ^ u32(change is :remove(_))
}

// Whether it's within its limit, and in proportion to the variations' slots, which follow the
// busiest moment.
pub spec fn Transitions.is_small_enough_for(self, slot_count: Int) -> Bool {
  @bins.size <= @limit and @bins.size <= max(1024, 64 * slot_count)
}

// Whether a stamp has room for the sum of any two generations.
pub spec fn fits_in_stamps(records: [Record]) -> Bool {
  every record in records { record.tally.generation < 1 << 31 }
}

pub spec fn link_of(source: Slot, change: Edit, target: Slot, records: [Record]) -> Link {
  require source < records.size and target < records.size

  Link {
    from: number_of(source, records[source].tally.generation),
    change,
    to: number_of(target, records[target].tally.generation | 1),
  }
}

// Whether both its numbers have been given out, even if they've since been reclaimed.
pub spec fn Link.is_in_the_past(self, records: [Record]) -> Bool {
  was_given(@from, records) and was_given(@to, records)
}

spec fn was_given(number: Number, records: [Record]) -> Bool {
  slot_of(number) < records.size
    and generation_of(number) <= records[slot_of(number)].tally.generation
}

spec fn Transition.is_one_of(self, links: [Link]) -> Bool {
  self == blank or any link in links { @is_made_from(link) }
}

spec fn Transition.is_made_from(self, link: Link) -> Bool {
  (from, to) = (generation_of(link.from), generation_of(link.to))
  @key == key_of(slot_of(link.from), link.change)
    and @target == slot_of(link.to)
    and from % 2 == 1
    and to % 2 == 1
    and @stamp == from + to + Int(link.change is :remove(_))
}

spec fn modifier_of(change: Edit) -> Modifier {
  match change {
    :choose(modifier) | :remove(modifier) => modifier
  }
}
