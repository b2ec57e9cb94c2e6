import random

// The hashes crowd around the end of the table, whatever its size, so that runs collide and wrap.
fn crowded_hash(slot: Slot) -> u32 { (slot % 2) -% 2 }

test "it finds just the slots that are in it, through collisions, removals and growth" (seed: u8) {
  var index = Index.new(), model = Set<Slot>(), rng = random.new(seed)
  var records = List<Record>()
  for _ in 0..100 {
    toggled = u32(rng.between(1, 40))
    if model.has(toggled) {
      index.remove(toggled, edit records[toggled].entry)
      _ = model.swap_remove(toggled)
    } else {
      records.grow_to(Int(toggled) + 1, Record(0))
      index.make_room_for(edit records)
      index.put(toggled, edit records[toggled].entry, crowded_hash(toggled))
      model.add(toggled)
    }

    expect index.buckets.sum(bucket => bucket[..passers_lane].count(entry => entry != 0))
      == model.size
    for n in 0..=40 {
      slot = u32(n)
      found = index.find(crowded_hash(slot), other => other == slot)
      expect found == if model.has(slot) { slot } else { none }
    }
  }

  for slot in model { index.remove(slot, edit records[slot].entry) }
  expect index.buckets.all(bucket => bucket == [0; 8])
}

test "a steady turnover needs no more buckets" {
  var index = Index.new(), entry = Entry.new()
  for n in 0..1000 { index.put(1, edit entry, u32(n)) }
  expect index.buckets == [[999 & ~7 | 1, 0, 0, 0, 0, 0, 0, 0]]
}

test "a search ends even if entries have passed every bucket" {
  var index = Index.new(), records = List.filled(20, Record(0))
  index.make_room_for(edit records)
  for edit bucket in index.buckets { bucket[passers_lane] = 1 }
  expect index.find(0, _ => false) is none
}
