part of index

spec fn Entry.bucket(self) -> Int { @address / 8 }
spec fn Entry.lane(self) -> Int { @address % 8 }

spec fn is_bucket_count(size: Int) -> Bool {
  1 <= size <= most_buckets and (size & (size - 1)) == 0
}

spec fn packed(hash: u32, slot: Slot, slot_bits: u32) -> u32 {
  opaque
  (hash & ~slot_bits) | slot
}

spec fn slot_in(lane: u32, slot_bits: u32) -> Slot { lane & slot_bits }

// How many steps a search takes from one bucket to another.
spec fn distance(from: Int, to: Int, size: Int) -> Int {
  if to >= from { to - from } else { to - from + size }
}

spec fn Entry.has_passed(self, b: Int, size: Int) -> Bool {
  home = Int(@hash) & (size - 1)
  @is_filed() and distance(home, b, size) < distance(home, @bucket(), size)
}

spec fn passers(entries: [Entry], b: Int, size: Int) -> Int {
  entries.count(entry => entry.has_passed(b, size))
}

proof fn packing_keeps_both(hash: u32, slot: Slot, size: Int) {
  require is_bucket_count(size), 0 < slot < size * 8

  spec slot_bits = u32(size * 8 - 1)
  spec lane = packed(hash, slot, slot_bits)
  claim lane == (hash & ~slot_bits) | slot
  claim lane != 0 and slot_in(lane, slot_bits) == slot and (lane ^ hash) & ~slot_bits == 0
}

proof fn lowest_lane(lanes: u32) {
  require lanes < 1 << entries_per_bucket

  spec lowest = lanes.trailing_zeros()
  claim if lanes == 0 {
    every k in 0..entries_per_bucket { not has_bit32(lanes, k) }
  } else {
    lowest < entries_per_bucket and has_bit32(lanes, lowest) and every k in 0..entries_per_bucket {
      has_bit32(lanes & (lanes - 1), k) == (has_bit32(lanes, k) and k != lowest)
    }
  }
}

proof fn one_entry_changed(entries: [Entry], slot: Slot, entry: Entry, size: Int) {
  require slot < entries.size
  claim every b in 0..size {
    passers(entries.with_item_at(slot, entry), b, size)
      == passers(entries, b, size)
        - Int(entries[slot].has_passed(b, size))
        + Int(entry.has_passed(b, size))
  }
}

proof fn bucket_shows_its_entries(index: Index, b: Int) {
  require index.is_valid(), 0 <= b < index.buckets.size
  claim every n, entry in index.entries {
    if entry.is_filed() and entry.bucket() == b {
      (index.buckets[b][entry.lane()] ^ entry.hash) & ~index.slot_bits == 0
    }
  } by {
    packing_keeps_both(entry.hash, u32(n), index.buckets.size)
  }
}

proof fn none_has_passed(index: Index, b: Int) {
  require index.is_valid(), 0 <= b < index.buckets.size
  claim if index.buckets[b][passers_lane] == 0 {
    every entry in index.entries { not entry.has_passed(b, index.buckets.size) }
  }
}
