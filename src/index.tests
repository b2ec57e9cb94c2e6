import random

// The hashes crowd around the end of the table, whatever its size, so that runs collide and wrap.
fn crowded_hash(slot: Slot) -> u32 { (slot % 2) -% 2 }

test "it finds just the slots that are in it, through collisions, removals and growth" (seed: u8) {
  var index = Index.new(), model = Set<Slot>(), rng = random.new(seed)
  for _ in 0..100 {
    toggled = u32(rng.between(1, 40))
    if model.has(toggled) {
      index.remove(toggled)
      _ = model.swap_remove(toggled)
    } else {
      index.put(toggled, crowded_hash(toggled))
      model.add(toggled)
    }

    expect index.buckets.sum(bucket => bucket[..passed].count(entry => entry != 0)) == model.size
    for n in 0..=40 {
      slot = u32(n)
      found = index.find(crowded_hash(slot), other => other == slot)
      expect found == if model.has(slot) { slot } else { none }
    }
  }

  for slot in model { index.remove(slot) }
  expect index.buckets.all(bucket => bucket == [0; 8])
}

test "a steady turnover needs no more buckets" {
  var index = Index.new()
  for n in 0..1000 { index.put(1, u32(n)) }
  expect index.buckets == [[999 & ~7 | 1, 0, 0, 0, 0, 0, 0, 0]]
}

test "a search ends even if entries have passed every bucket" {
  var index = Index.new()
  index.put(20, 0)
  for edit bucket in index.buckets { bucket[passed] = 1 }
  expect index.find(0, _ => false) is none
}
