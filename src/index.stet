// A flat hash table that finds a slot by its hash. It doesn't hold the keys, so the caller says
// whether a slot that seems to have the right hash is really the one.
//
// A bucket is one vector, which is searched all at once. Each of its first seven lanes is 0, or has
// a slot in its low bits and the rest of the hash above that. The last lane counts the entries that
// found the bucket full and went on to a later one. So nothing has to move when one is removed.

import ./record { Record }
import ./slots { Slot }

type Bucket = [u32; 8]

const entries_per_bucket = 7
const passed = 7

// With no more than this on average, a bucket is seldom full.
const slots_per_bucket = 3

// Where a slot's entry is, as its bucket times 8 plus its lane, or `nowhere`.
pub type Entry { pub readonly hash: u32, place: u32 }

pub fn Entry.new() -> Entry { Entry { hash: 0, place: nowhere } }

const nowhere: u32 = passed
const most_buckets = 1 << 29  // A place then just fits in 32 bits.

// The number of buckets is a power of two. Slot 0 can't be in it.
pub type Index { buckets: List<Bucket>, slot_bits: u32 }

pub fn Index.new() -> Index { Index { buckets: [[0; 8]], slot_bits: 7 } }

pub inline fn Index.find(self, hash: u32, matches: fn(Slot) -> Bool) -> Slot? {
  var at = @home(hash), left = @buckets.size
  loop {
    bucket = @buckets[at]
    var lanes = lanes_where(bucket, entry => (entry ^ hash) & ~@slot_bits == 0)
    while lanes != 0 {
      slot = @buckets[at][lanes.trailing_zeros()] & @slot_bits
      if slot != 0 and matches(slot) { return slot }
      lanes &= lanes - 1
    }

    left -= 1
    if @buckets[at][passed] == 0 or left == 0 { return none }
    at = @after(at)
  }
}

// Files a slot under a hash, in place of any that it had. There has to be room for the slot.
pub inline fn Index.put(edit self, slot: Slot, edit entry: Entry, hash: u32) {
  require 0 < slot <= @slot_bits

  @remove(edit entry)
  entry = @insert(slot, hash)
}

pub inline fn Index.remove(edit self, edit entry: Entry) {
  (end, lane) = (Int(entry.place >> 3), entry.place & 7)
  if lane == nowhere { return }

  entry.place = nowhere
  @buckets[end][lane] = 0
  var at = @home(entry.hash)
  while at != end {
    @buckets[at][passed] -= 1
    at = @after(at)
  }
}

inline fn Index.insert(edit self, slot: Slot, hash: u32) -> Entry {
  var at = @home(hash)
  loop {
    lanes = lanes_where(@buckets[at], entry => entry == 0)
    if lanes != 0 {
      lane = lanes.trailing_zeros()
      @buckets[at][lane] = (hash & ~@slot_bits) | slot
      return Entry { hash, place: u32(at * 8 + lane) }
    }

    @buckets[at][passed] += 1
    at = @after(at)
  }
}

pub fn Index.make_room_for(edit self, edit records: [Record]) {
  if records.size > most_buckets * entries_per_bucket { panic("the index is full") }
  var size = @buckets.size
  while records.size > size * slots_per_bucket and size < most_buckets { size *= 2 }
  if size == @buckets.size { return }

  @buckets = []  // The old ones are freed first.
  @buckets = List.filled(size, [0; 8])
  @slot_bits = u32(size * 8 - 1)
  for n in 0..records.size {
    edit entry = records[n].entry
    if entry.place != nowhere { entry = @insert(u32(n), entry.hash) }
  }
}

// Returns a bit for each of a bucket's entries that passes the test.
inline fn lanes_where(bucket: Bucket, passes: fn(u32) -> Bool) -> u32 {
  var lanes: u32 = 0
  for k in 0..8 {
    lanes |= if passes(bucket[k]) { u32(1) << k } else { 0 }
  }

  lanes & ((1 << entries_per_bucket) - 1)
}

fn Index.home(self, hash: u32) -> Int { Int(hash) & (@buckets.size - 1) }
fn Index.after(self, at: Int) -> Int { (at + 1) & (@buckets.size - 1) }
