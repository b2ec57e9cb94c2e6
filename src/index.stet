// A flat hash table that finds a slot by its hash, with linear probing. It doesn't hold the keys,
// so the caller says whether a slot with the right hash is really the one.

import ./slots { Slot }

const no_slot: u32 = 0xffff_ffff
const empty = Bucket { hash: 0, slot: no_slot }

type Bucket { hash: u32, slot: u32 }

// The number of buckets is a power of two, and at most half are full, so every search ends.
pub type Index { buckets: List<Bucket>, size: Size }

pub fn Index.new() -> Index { Index { buckets: List.filled(16, empty), size: 0 } }

pub fn Index.find(self, hash: u32, matches: fn(Slot) -> Bool) -> Slot? {
  var at = @home(hash)
  while @buckets[at].slot != no_slot {
    bucket = @buckets[at]
    if bucket.hash == hash and matches(bucket.slot) { return bucket.slot }
    at = @after(at)
  }

  none
}

pub fn Index.insert(edit self, hash: u32, slot: Slot) {
  require slot != no_slot

  @size += 1
  if @size * 2 > @buckets.size { @grow() }
  @place(Bucket { hash, slot })
}

// Later buckets are moved back into the gap. Tombstones would pile up, as variations come and go
// all day.
pub fn Index.remove(edit self, hash: u32, slot: Slot) {
  var gap = @home(hash)
  while @buckets[gap].slot != slot {
    if @buckets[gap].slot == no_slot { panic("only a slot that was inserted is removed") }
    gap = @after(gap)
  }

  var at = @after(gap)
  while @buckets[at].slot != no_slot {
    // A bucket mustn't move to before its home, where a search wouldn't look.
    if @distance(@home(@buckets[at].hash), at) >= @distance(gap, at) {
      @buckets[gap] = @buckets[at]
      gap = at
    }

    at = @after(at)
  }

  @buckets[gap] = empty
  @size -= 1
}

fn Index.grow(edit self) {
  for bucket in replace(edit @buckets, List.filled(@buckets.size * 2, empty)) {
    if bucket.slot != no_slot { @place(bucket) }
  }
}

fn Index.place(edit self, bucket: Bucket) {
  var at = @home(bucket.hash)
  while @buckets[at].slot != no_slot { at = @after(at) }
  @buckets[at] = bucket
}

fn Index.home(self, hash: u32) -> Int { Int(hash) & (@buckets.size - 1) }
fn Index.after(self, at: Int) -> Int { (at + 1) & (@buckets.size - 1) }
fn Index.distance(self, start: Int, end: Int) -> Int { (end - start) & (@buckets.size - 1) }
