import random

// The hashes crowd around the end of the table, whatever its size, so that runs collide and wrap.
fn crowded_hash(slot: Slot) -> u32 { (slot % 7) -% 4 }

test "it finds just the slots that are in it, through collisions, removals and growth" (seed: u8) {
  var index = Index.new(), model = Set<Slot>(), rng = random.new(seed)
  for _ in 0..60 {
    toggled = u32(rng.below(24))
    if model.has(toggled) {
      index.remove(crowded_hash(toggled), toggled)
      _ = model.swap_remove(toggled)
    } else {
      index.insert(crowded_hash(toggled), toggled)
      model.add(toggled)
    }

    expect index.buckets.count(bucket => bucket.slot != no_slot) == model.size
    for n in 0..24 {
      slot = u32(n)
      found = index.find(crowded_hash(slot), other => other == slot)
      expect found == if model.has(slot) { slot } else { none }
    }
  }
}

test "a steady turnover needs no more buckets" {
  var index = Index.new()
  for n in 0..1000 {
    index.insert(u32(n), 0)
    index.remove(u32(n), 0)
  }

  expect index.buckets.size == 16
}
